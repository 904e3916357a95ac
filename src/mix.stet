// Assembles a set from others, element by element.
import ./basis { BasisSet }
import ./elements { Element }

// Asks for an element from the source at this position.
pub data Request { element: Element, source: Size }

pub type MixError = missing(Request) | named_twice(Element)

// The result has the requested elements, in order. `fallback` is used only for an element that its
// own source lacks.
pub fn assemble(requests: [Request], sources: [BasisSet], fallback: BasisSet?) -> BasisSet {
  require every request in requests { request.source < sources.size }

  // It succeeds exactly when no element is asked for twice, and each is where it may be taken from.
  claim succeeds
    == (names_each_once(requests) and every request in requests {
      sources[request.source].has(request.element)
        or fallback is some(spare) and spare.has(request.element)
    })

  // Each element is its own source's entry, or else the fallback's, and there are no others. An
  // entry is taken whole, so functions never get another set's potential, or lose their own.
  claim if succeeds {
    every request in requests {
      if sources[request.source].has(request.element) {
        result.get(request.element) == sources[request.source].get(request.element)
      } else {
        fallback is some(spare) and result.get(request.element) == spare.get(request.element)
      }
    }
  }

  claim if succeeds { result.keys() == requests.map(request => request.element) }

  var mixed = BasisSet()
  for request in requests {
    element = request.element
    if mixed.has(element) { fail MixError.named_twice(element) }
    if sources[request.source].get(element) is some(entry) {
      mixed[element] = entry
    } else if fallback is some(spare) and spare.get(element) is some(entry) {
      mixed[element] = entry
    } else {
      fail MixError.missing(request)
    }
  }

  mixed
}

spec fn names_each_once(requests: [Request]) -> Bool {
  every later in 0..requests.size {
    every earlier in 0..later { requests[earlier].element != requests[later].element }
  }
}
