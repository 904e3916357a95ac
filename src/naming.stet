// The names of the outputs that are written into a folder.
import ./dialect { Dialect }

// Returns the input's name without its folders or last ending, and with the dialect's ending.
pub fn output_name(input: Str, target: Dialect) -> Text {
  name = input.cut_last('/').1 else input
  stem = if name.find_last('.') is some(dot) and dot > 0 { name[..dot] } else { name }
  "{stem}.{ending(target)}"
}

table ending(target: Dialect) -> Str {
  :gaussian  => "gbs"
  :gamess    => "gms"
  :nwchem    => "nw"
  :molpro    => "mpro"
  :turbomole => "tm"
}

// Returns an output's path as it's shown to the user.
pub fn shown_path(folder: Str, name: Str) -> Text {
  if folder.ends_with("/") { "{folder}{name}" } else { "{folder}/{name}" }
}
