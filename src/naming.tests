test "each dialect has its own ending" {
  (target, name) = each(
    (Dialect.gaussian, "set.gbs"),
    (Dialect.gamess, "set.gms"),
    (Dialect.nwchem, "set.nw"),
    (Dialect.molpro, "set.mpro"),
    (Dialect.turbomole, "set.tm"),
  )
  expect output_name("set.txt", target) == name
}

test "a name loses its folders and its last ending, which never starts at its first character" {
  folders = each("", "/", "./", "../", "sets/", "/all/job.2/", ".hidden//")
  (input, name) = each(
    ("def2.v1.gbs", "def2.v1.nw"),
    ("basis", "basis.nw"),
    ("basis.", "basis.nw"),
    ("basis.nw", "basis.nw"),
    (".spare", ".spare.nw"),
    (".spare.gbs", ".spare.nw"),
    ("..gbs", "..nw"),
    ("6-31+G(d, p)*.gbs", "6-31+G(d, p)*.nw"),
    ("schäfer.é", "schäfer.nw"),
  )
  expect output_name("{folders}{input}", :nwchem) == name
}

test "a path has the folder as it was given, and a slash only if that has none at its end" {
  expect shown_path("new", "a.nw") == "new/a.nw"
  expect shown_path("new/", "a.nw") == "new/a.nw"
  expect shown_path("./new//", "a.nw") == "./new//a.nw"
  expect shown_path(".", "a.nw") == "./a.nw"
}
