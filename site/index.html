<!doctype html>
<html lang="en">
<head>
  <meta charset="utf-8">
  <meta name="viewport" content="width=device-width, initial-scale=1">
  <title>Travel Days Reconciled</title>
  <meta name="description" content="Compare a travel diary with tickets and passport stamps, for firm and possible day counts.">
  %SCRIPTS%
  %STYLES%
</head>
<body></body>
</html>
