// The places that a record can name, with their ISO 3166 codes.
import text_search

pub table Country          | label: Str                 | code: Str {
  afghanistan              | "Afghanistan"              | "AF"
  aland_islands            | "Åland Islands"            | "AX"
  albania                  | "Albania"                  | "AL"
  algeria                  | "Algeria"                  | "DZ"
  american_samoa           | "American Samoa"           | "AS"
  andorra                  | "Andorra"                  | "AD"
  angola                   | "Angola"                   | "AO"
  anguilla                 | "Anguilla"                 | "AI"
  antarctica               | "Antarctica"               | "AQ"
  antigua_and_barbuda      | "Antigua and Barbuda"      | "AG"
  argentina                | "Argentina"                | "AR"
  armenia                  | "Armenia"                  | "AM"
  aruba                    | "Aruba"                    | "AW"
  australia                | "Australia"                | "AU"
  austria                  | "Austria"                  | "AT"
  azerbaijan               | "Azerbaijan"               | "AZ"
  bahamas                  | "Bahamas"                  | "BS"
  bahrain                  | "Bahrain"                  | "BH"
  bangladesh               | "Bangladesh"               | "BD"
  barbados                 | "Barbados"                 | "BB"
  belarus                  | "Belarus"                  | "BY"
  belgium                  | "Belgium"                  | "BE"
  belize                   | "Belize"                   | "BZ"
  benin                    | "Benin"                    | "BJ"
  bermuda                  | "Bermuda"                  | "BM"
  bhutan                   | "Bhutan"                   | "BT"
  bolivia                  | "Bolivia"                  | "BO"
  bosnia_and_herzegovina   | "Bosnia and Herzegovina"   | "BA"
  botswana                 | "Botswana"                 | "BW"
  brazil                   | "Brazil"                   | "BR"
  british_virgin_islands   | "British Virgin Islands"   | "VG"
  brunei                   | "Brunei"                   | "BN"
  bulgaria                 | "Bulgaria"                 | "BG"
  burkina_faso             | "Burkina Faso"             | "BF"
  burundi                  | "Burundi"                  | "BI"
  cabo_verde               | "Cabo Verde"               | "CV"
  cambodia                 | "Cambodia"                 | "KH"
  cameroon                 | "Cameroon"                 | "CM"
  canada                   | "Canada"                   | "CA"
  caribbean_netherlands    | "Caribbean Netherlands"    | "BQ"
  cayman_islands           | "Cayman Islands"           | "KY"
  central_african_republic | "Central African Republic" | "CF"
  chad                     | "Chad"                     | "TD"
  chile                    | "Chile"                    | "CL"
  china                    | "China"                    | "CN"
  christmas_island         | "Christmas Island"         | "CX"
  cocos_islands            | "Cocos Islands"            | "CC"
  colombia                 | "Colombia"                 | "CO"
  comoros                  | "Comoros"                  | "KM"
  congo_brazzaville        | "Congo (Brazzaville)"      | "CG"
  congo_kinshasa           | "Congo (Kinshasa)"         | "CD"
  cook_islands             | "Cook Islands"             | "CK"
  costa_rica               | "Costa Rica"               | "CR"
  cote_d_ivoire            | "Côte d'Ivoire"            | "CI"
  croatia                  | "Croatia"                  | "HR"
  cuba                     | "Cuba"                     | "CU"
  curacao                  | "Curaçao"                  | "CW"
  cyprus                   | "Cyprus"                   | "CY"
  czechia                  | "Czechia"                  | "CZ"
  denmark                  | "Denmark"                  | "DK"
  djibouti                 | "Djibouti"                 | "DJ"
  dominica                 | "Dominica"                 | "DM"
  dominican_republic       | "Dominican Republic"       | "DO"
  ecuador                  | "Ecuador"                  | "EC"
  egypt                    | "Egypt"                    | "EG"
  el_salvador              | "El Salvador"              | "SV"
  equatorial_guinea        | "Equatorial Guinea"        | "GQ"
  eritrea                  | "Eritrea"                  | "ER"
  estonia                  | "Estonia"                  | "EE"
  eswatini                 | "Eswatini"                 | "SZ"
  ethiopia                 | "Ethiopia"                 | "ET"
  falkland_islands         | "Falkland Islands"         | "FK"
  faroe_islands            | "Faroe Islands"            | "FO"
  fiji                     | "Fiji"                     | "FJ"
  finland                  | "Finland"                  | "FI"
  france                   | "France"                   | "FR"
  french_guiana            | "French Guiana"            | "GF"
  french_polynesia         | "French Polynesia"         | "PF"
  gabon                    | "Gabon"                    | "GA"
  gambia                   | "Gambia"                   | "GM"
  georgia                  | "Georgia"                  | "GE"
  germany                  | "Germany"                  | "DE"
  ghana                    | "Ghana"                    | "GH"
  gibraltar                | "Gibraltar"                | "GI"
  greece                   | "Greece"                   | "GR"
  greenland                | "Greenland"                | "GL"
  grenada                  | "Grenada"                  | "GD"
  guadeloupe               | "Guadeloupe"               | "GP"
  guam                     | "Guam"                     | "GU"
  guatemala                | "Guatemala"                | "GT"
  guernsey                 | "Guernsey"                 | "GG"
  guinea                   | "Guinea"                   | "GN"
  guinea_bissau            | "Guinea-Bissau"            | "GW"
  guyana                   | "Guyana"                   | "GY"
  haiti                    | "Haiti"                    | "HT"
  honduras                 | "Honduras"                 | "HN"
  hong_kong                | "Hong Kong"                | "HK"
  hungary                  | "Hungary"                  | "HU"
  iceland                  | "Iceland"                  | "IS"
  india                    | "India"                    | "IN"
  indonesia                | "Indonesia"                | "ID"
  international_waters     | "International waters"     | "XZ"
  iran                     | "Iran"                     | "IR"
  iraq                     | "Iraq"                     | "IQ"
  ireland                  | "Ireland"                  | "IE"
  isle_of_man              | "Isle of Man"              | "IM"
  israel                   | "Israel"                   | "IL"
  italy                    | "Italy"                    | "IT"
  jamaica                  | "Jamaica"                  | "JM"
  japan                    | "Japan"                    | "JP"
  jersey                   | "Jersey"                   | "JE"
  jordan                   | "Jordan"                   | "JO"
  kazakhstan               | "Kazakhstan"               | "KZ"
  kenya                    | "Kenya"                    | "KE"
  kiribati                 | "Kiribati"                 | "KI"
  kosovo                   | "Kosovo"                   | "XK"
  kuwait                   | "Kuwait"                   | "KW"
  kyrgyzstan               | "Kyrgyzstan"               | "KG"
  laos                     | "Laos"                     | "LA"
  latvia                   | "Latvia"                   | "LV"
  lebanon                  | "Lebanon"                  | "LB"
  lesotho                  | "Lesotho"                  | "LS"
  liberia                  | "Liberia"                  | "LR"
  libya                    | "Libya"                    | "LY"
  liechtenstein            | "Liechtenstein"            | "LI"
  lithuania                | "Lithuania"                | "LT"
  luxembourg               | "Luxembourg"               | "LU"
  macao                    | "Macao"                    | "MO"
  madagascar               | "Madagascar"               | "MG"
  malawi                   | "Malawi"                   | "MW"
  malaysia                 | "Malaysia"                 | "MY"
  maldives                 | "Maldives"                 | "MV"
  mali                     | "Mali"                     | "ML"
  malta                    | "Malta"                    | "MT"
  marshall_islands         | "Marshall Islands"         | "MH"
  martinique               | "Martinique"               | "MQ"
  mauritania               | "Mauritania"               | "MR"
  mauritius                | "Mauritius"                | "MU"
  mayotte                  | "Mayotte"                  | "YT"
  mexico                   | "Mexico"                   | "MX"
  micronesia               | "Micronesia"               | "FM"
  moldova                  | "Moldova"                  | "MD"
  monaco                   | "Monaco"                   | "MC"
  mongolia                 | "Mongolia"                 | "MN"
  montenegro               | "Montenegro"               | "ME"
  montserrat               | "Montserrat"               | "MS"
  morocco                  | "Morocco"                  | "MA"
  mozambique               | "Mozambique"               | "MZ"
  myanmar                  | "Myanmar"                  | "MM"
  namibia                  | "Namibia"                  | "NA"
  nauru                    | "Nauru"                    | "NR"
  nepal                    | "Nepal"                    | "NP"
  netherlands              | "Netherlands"              | "NL"
  new_caledonia            | "New Caledonia"            | "NC"
  new_zealand              | "New Zealand"              | "NZ"
  nicaragua                | "Nicaragua"                | "NI"
  niger                    | "Niger"                    | "NE"
  nigeria                  | "Nigeria"                  | "NG"
  niue                     | "Niue"                     | "NU"
  norfolk_island           | "Norfolk Island"           | "NF"
  north_korea              | "North Korea"              | "KP"
  north_macedonia          | "North Macedonia"          | "MK"
  northern_mariana_islands | "Northern Mariana Islands" | "MP"
  norway                   | "Norway"                   | "NO"
  oman                     | "Oman"                     | "OM"
  pakistan                 | "Pakistan"                 | "PK"
  palau                    | "Palau"                    | "PW"
  palestine                | "Palestine"                | "PS"
  panama                   | "Panama"                   | "PA"
  papua_new_guinea         | "Papua New Guinea"         | "PG"
  paraguay                 | "Paraguay"                 | "PY"
  peru                     | "Peru"                     | "PE"
  philippines              | "Philippines"              | "PH"
  pitcairn                 | "Pitcairn"                 | "PN"
  poland                   | "Poland"                   | "PL"
  portugal                 | "Portugal"                 | "PT"
  puerto_rico              | "Puerto Rico"              | "PR"
  qatar                    | "Qatar"                    | "QA"
  reunion                  | "Réunion"                  | "RE"
  romania                  | "Romania"                  | "RO"
  russia                   | "Russia"                   | "RU"
  rwanda                   | "Rwanda"                   | "RW"
  saint_barthelemy         | "Saint Barthélemy"         | "BL"
  saint_helena             | "Saint Helena"             | "SH"
  saint_kitts_and_nevis    | "Saint Kitts and Nevis"    | "KN"
  saint_lucia              | "Saint Lucia"              | "LC"
  saint_martin             | "Saint Martin"             | "MF"
  saint_pierre             | "Saint Pierre"             | "PM"
  saint_vincent            | "Saint Vincent"            | "VC"
  samoa                    | "Samoa"                    | "WS"
  san_marino               | "San Marino"               | "SM"
  sao_tome_and_principe    | "Sao Tome and Principe"    | "ST"
  saudi_arabia             | "Saudi Arabia"             | "SA"
  senegal                  | "Senegal"                  | "SN"
  serbia                   | "Serbia"                   | "RS"
  seychelles               | "Seychelles"               | "SC"
  sierra_leone             | "Sierra Leone"             | "SL"
  singapore                | "Singapore"                | "SG"
  sint_maarten             | "Sint Maarten"             | "SX"
  slovakia                 | "Slovakia"                 | "SK"
  slovenia                 | "Slovenia"                 | "SI"
  solomon_islands          | "Solomon Islands"          | "SB"
  somalia                  | "Somalia"                  | "SO"
  south_africa             | "South Africa"             | "ZA"
  south_korea              | "South Korea"              | "KR"
  south_sudan              | "South Sudan"              | "SS"
  spain                    | "Spain"                    | "ES"
  sri_lanka                | "Sri Lanka"                | "LK"
  sudan                    | "Sudan"                    | "SD"
  suriname                 | "Suriname"                 | "SR"
  svalbard_and_jan_mayen   | "Svalbard and Jan Mayen"   | "SJ"
  sweden                   | "Sweden"                   | "SE"
  switzerland              | "Switzerland"              | "CH"
  syria                    | "Syria"                    | "SY"
  taiwan                   | "Taiwan"                   | "TW"
  tajikistan               | "Tajikistan"               | "TJ"
  tanzania                 | "Tanzania"                 | "TZ"
  thailand                 | "Thailand"                 | "TH"
  timor_leste              | "Timor-Leste"              | "TL"
  togo                     | "Togo"                     | "TG"
  tokelau                  | "Tokelau"                  | "TK"
  tonga                    | "Tonga"                    | "TO"
  trinidad_and_tobago      | "Trinidad and Tobago"      | "TT"
  tunisia                  | "Tunisia"                  | "TN"
  turkiye                  | "Türkiye"                  | "TR"
  turkmenistan             | "Turkmenistan"             | "TM"
  turks_and_caicos_islands | "Turks and Caicos Islands" | "TC"
  tuvalu                   | "Tuvalu"                   | "TV"
  uganda                   | "Uganda"                   | "UG"
  ukraine                  | "Ukraine"                  | "UA"
  united_arab_emirates     | "United Arab Emirates"     | "AE"
  united_kingdom           | "United Kingdom"           | "GB"
  united_states            | "United States"            | "US"
  uruguay                  | "Uruguay"                  | "UY"
  us_outlying_islands      | "US Outlying Islands"      | "UM"
  us_virgin_islands        | "US Virgin Islands"        | "VI"
  uzbekistan               | "Uzbekistan"               | "UZ"
  vanuatu                  | "Vanuatu"                  | "VU"
  vatican_city             | "Vatican City"             | "VA"
  venezuela                | "Venezuela"                | "VE"
  vietnam                  | "Vietnam"                  | "VN"
  wallis_and_futuna        | "Wallis and Futuna"        | "WF"
  western_sahara           | "Western Sahara"           | "EH"
  yemen                    | "Yemen"                    | "YE"
  zambia                   | "Zambia"                   | "ZM"
  zimbabwe                 | "Zimbabwe"                 | "ZW"
}

// For American tax, the territories aren't foreign countries, and nor is a place that no country
// governs.
pub table is_foreign(country: Country) -> Bool {
  :united_states or :puerto_rico or :guam or :us_virgin_islands => false
  :american_samoa or :northern_mariana_islands or :us_outlying_islands => false
  :antarctica or :international_waters => false
  else                                 => true
}

// The same places by their codes, so that a slip in either list is caught.
claim every country: Country {
  is_foreign(country)
    == (country.code is not "US" | "PR" | "GU" | "VI" | "AS" | "MP" | "UM" | "AQ" | "XZ")
}

table other_name(country: Country) -> Str? {
  :united_states        => "USA"
  :united_kingdom       => "UK"
  :united_arab_emirates => "UAE"
  :turkiye              => "Turkey"
  :czechia              => "Czech Republic"
  else                  => none
}

// Finds the country that has this name or code, whatever its case and accents.
pub fn named(text: Str) -> Country? {
  wanted = text_search.fold(text.trim())
  Country.all.first_where(country => {
    names = [country.label, country.code, other_name(country) else country.label]
    names.any(name => text_search.fold(name) == wanted)
  })
}

// The countries to offer for what has been typed so far, with the likeliest first.
pub fn matching(text: Str) -> List<Country> {
  exact = named(text)
  start = text_search.fold(text.trim())
  found = Country.all.filter(it => it == exact or text_search.contains(it.label, text.trim()))
  found.sorted_by(it => (it != exact, not text_search.fold(it.label).starts_with(start)))
}

expect named(" côte d'IVOIRE ") == Country.cote_d_ivoire
expect named("uk") == Country.united_kingdom and named("GB") == Country.united_kingdom
expect named("Port") is none and named("") is none
expect matching("us").first() == Country.united_states
expect matching("port") == [Country.portugal]

test "each place is found by its own name and by its own code" {
  for country in Country.all {
    expect named(country.label) == country and named(country.code) == country
  }
}
