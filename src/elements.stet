// The chemical elements, in order of atomic number.

// Case is ignored, here and in names.
pub fn with_symbol(word: Str) -> Element? {
  for element in Element.all {
    if element.symbol.equals_no_case_ascii(word) { return element }
  }

  none
}

pub fn with_name(word: Str) -> Element? {
  match word.lower_ascii() {
    "aluminum" => :aluminium
    "cesium" => :caesium
    "sulphur" => :sulfur
    "phosphorous" => :phosphorus  // Widely copied GAMESS files have this misspelling.
    else => Element.from_name(word.lower_ascii())
  }
}

// Reads a list of symbols and ranges, such as "H,B-Ne".
pub fn parse_list(text: Str) -> List<Element>? {
  var listed = List<Element>()
  for part in text.split(',') {
    (start, end) = part.cut('-')
    first = Int(try with_symbol(start.trim()))
    last = Int(try with_symbol((end else start).trim()))
    if first > last { return none }
    for position in first..=last { listed.push_unique(Element.all[position]) }
  }

  listed
}

// A list of elements as it's given on the command line.
pub data ElementList { members: List<Element> }

pub ElementList is Shown {
  fn text(self) -> Text { @members.map(element => element.symbol).join(",") }
}

pub ElementList is FromText {
  misfit = "has to list elements, as in H or C,N-F"

  fn read(text: Str) -> ElementList? { ElementList { members: try parse_list(text) } }
}

pub table Element | symbol: Str {
  hydrogen        | "H"
  helium          | "He"
  lithium         | "Li"
  beryllium       | "Be"
  boron           | "B"
  carbon          | "C"
  nitrogen        | "N"
  oxygen          | "O"
  fluorine        | "F"
  neon            | "Ne"
  sodium          | "Na"
  magnesium       | "Mg"
  aluminium       | "Al"
  silicon         | "Si"
  phosphorus      | "P"
  sulfur          | "S"
  chlorine        | "Cl"
  argon           | "Ar"
  potassium       | "K"
  calcium         | "Ca"
  scandium        | "Sc"
  titanium        | "Ti"
  vanadium        | "V"
  chromium        | "Cr"
  manganese       | "Mn"
  iron            | "Fe"
  cobalt          | "Co"
  nickel          | "Ni"
  copper          | "Cu"
  zinc            | "Zn"
  gallium         | "Ga"
  germanium       | "Ge"
  arsenic         | "As"
  selenium        | "Se"
  bromine         | "Br"
  krypton         | "Kr"
  rubidium        | "Rb"
  strontium       | "Sr"
  yttrium         | "Y"
  zirconium       | "Zr"
  niobium         | "Nb"
  molybdenum      | "Mo"
  technetium      | "Tc"
  ruthenium       | "Ru"
  rhodium         | "Rh"
  palladium       | "Pd"
  silver          | "Ag"
  cadmium         | "Cd"
  indium          | "In"
  tin             | "Sn"
  antimony        | "Sb"
  tellurium       | "Te"
  iodine          | "I"
  xenon           | "Xe"
  caesium         | "Cs"
  barium          | "Ba"
  lanthanum       | "La"
  cerium          | "Ce"
  praseodymium    | "Pr"
  neodymium       | "Nd"
  promethium      | "Pm"
  samarium        | "Sm"
  europium        | "Eu"
  gadolinium      | "Gd"
  terbium         | "Tb"
  dysprosium      | "Dy"
  holmium         | "Ho"
  erbium          | "Er"
  thulium         | "Tm"
  ytterbium       | "Yb"
  lutetium        | "Lu"
  hafnium         | "Hf"
  tantalum        | "Ta"
  tungsten        | "W"
  rhenium         | "Re"
  osmium          | "Os"
  iridium         | "Ir"
  platinum        | "Pt"
  gold            | "Au"
  mercury         | "Hg"
  thallium        | "Tl"
  lead            | "Pb"
  bismuth         | "Bi"
  polonium        | "Po"
  astatine        | "At"
  radon           | "Rn"
  francium        | "Fr"
  radium          | "Ra"
  actinium        | "Ac"
  thorium         | "Th"
  protactinium    | "Pa"
  uranium         | "U"
  neptunium       | "Np"
  plutonium       | "Pu"
  americium       | "Am"
  curium          | "Cm"
  berkelium       | "Bk"
  californium     | "Cf"
  einsteinium     | "Es"
  fermium         | "Fm"
  mendelevium     | "Md"
  nobelium        | "No"
  lawrencium      | "Lr"
  rutherfordium   | "Rf"
  dubnium         | "Db"
  seaborgium      | "Sg"
  bohrium         | "Bh"
  hassium         | "Hs"
  meitnerium      | "Mt"
  darmstadtium    | "Ds"
  roentgenium     | "Rg"
  copernicium     | "Cn"
  nihonium        | "Nh"
  flerovium       | "Fl"
  moscovium       | "Mc"
  livermorium     | "Lv"
  tennessine      | "Ts"
  oganesson       | "Og"
}

pub fn symbols_of(listed: [Element]) -> Text { listed.map(element => element.symbol).join(", ") }
