// Assembles a set from others, element by element.
import ./basis { BasisSet }
import ./elements { Element }

// Asks for an element from the source at this position.
pub data Request { element: Element, source: Size }

pub type MixError = missing(Request) | named_twice(Element)

// The result has the requested elements, in order. `fallback` is used only for an element that its
// own source lacks.
pub fn assemble(requests: [Request], sources: [BasisSet], fallback: BasisSet?) -> BasisSet {
  require every request in requests { request.source < sources.size }

  var mixed = BasisSet()
  for request in requests {
    element = request.element
    if mixed.has(element) { fail MixError.named_twice(element) }
    if sources[request.source].get(element) is some(entry) {
      mixed[element] = entry
    } else if fallback is some(spare) and spare.get(element) is some(entry) {
      mixed[element] = entry
    } else {
      fail MixError.missing(request)
    }
  }

  mixed
}
