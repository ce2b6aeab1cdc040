// These walks stop on every square that they can between spills, so that dozens of their positions
// are too large to search. They're among the slowest that were found in the first 600 towns. The
// second has more than a tip may search in all.
pub const in_346 = "dwwssssawaaddswdwsadaaddwwwdassssawaadddwadssadwwwwdwsassssawaadddwadwwdwawa"
  + "dsswwadsdsassssawaadddwadwwwwwaaddsssssssawaadddwadwwdwasswwwadsssssssawdwww"
  + "wwwaaddssssssaaawsddsdwwwwwwwaaddsdsassadwwwwwadsssssaadasswwddwwwwwaaddsdsa"
  + "ssssawaadddwwwwwdsassssdawwwwwwwaaddsdsassaasswddswwssdwwwwwwwaaddsdsassaass"
  + "wddsddawwwwdwsasaswdwdwsasswadssaaawsdddwwwwwwssssssswwaasddsddawaadaawddssa"
  + "wwdwdwawdsawwwasasawdasdwdsddsassssawwasawdwadwdsassdssawasdwaaswassd"

pub const in_466 = "dwaasadwddsddwaddsswwasaawsddwdasaawaasadwddsddswwaddsswwasaawaasadwddsadwaa"
  + "sadaswdwddsadddwaddsswwasswaawaasasdawdwddsdawsadddwwssswaawaasasdawdwddsadd"
  + "dwaddsswwasawsawaasasdawdwdddwdwssswwdsswaasawsdwdwdwssswawsdwdsswaaaaasasda"
  + "wdwddsadwaasasdawdwdddsdwsdwwsasdwsswwasswaawdaaaaswddddwwssasawaasasdawdwdd"
  + "sadddwsdwwsdsswwasswwaswwsdsswaawaaasadswwasswddwaddsdwdwswwassdwwdsawdawdaa"
  + "ssdwsdawawaawdssasd"
