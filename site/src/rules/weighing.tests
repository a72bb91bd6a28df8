import ./helpers { dossier_of, visit }

// Only the diary has these, so they put 0, 3 and 10 days abroad in doubt.
const undocumented = [
  visit("ES", "02-01", "02-20"),
  visit("US", "04-01", "04-03"),
  visit("US", "08-01", "08-10"),
].join(", ")

fn stakes(threshold: Threshold) -> List<(Size, Weight)> {
  var file = dossier_of(undocumented, "")
  file.rule.threshold = threshold
  found = reconciliation.reconcile(file)
  rank(found, gaps.find(found).gaps, found.windows[0]).map(it => (it.days, it.weight))
}

test "the gaps are ranked by their days, and weighed against what the threshold still needs" {
  expect stakes(352) == [(10, :no_effect), (3, :no_effect), (0, :no_effect)]
  expect stakes(355) == [(10, :could_meet), (3, :could_meet), (0, :no_effect)]
  expect stakes(356) == [(10, :decides), (3, :with_others), (0, :no_effect)]
  expect stakes(363) == [(10, :could_fail), (3, :could_fail), (0, :no_effect)]
  expect stakes(366) == [(10, :no_effect), (3, :no_effect), (0, :no_effect)]
}
