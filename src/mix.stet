// Assembles a set from others, element by element.
import ./basis { BasisSet, Entry }
import ./elements { Element }

// Asks for an element from the source at this position.
pub data Request { element: Element, source: Size }

pub type MixError = missing(Request) | named_twice(Element)

// The result has the requested elements, in order. `fallback` is used only for an element that its
// own source lacks.
pub fn assemble(requests: [Request], sources: [BasisSet], fallback: BasisSet?) -> BasisSet {
  require every request in requests { request.source < sources.size }

  // It succeeds exactly when no element is asked for twice, and each is where it may be taken from.
  claim succeeds
    == (names_each_once(requests) and every request in requests {
      sources[request.source].has(request.element)
        or fallback is some(spare) and spare.has(request.element)
    })

  // Each element is its own source's entry, or else the fallback's, and there are no others.
  claim if succeeds {
    every request in requests {
      if sources[request.source].has(request.element) {
        result.get(request.element) == sources[request.source].get(request.element)
      } else {
        fallback is some(spare) and result.get(request.element) == spare.get(request.element)
      }
    }
  }

  claim if succeeds { result.keys() == requests.map(request => request.element) }

  // No element has one set's functions with another's potential, or without their own.
  claim if succeeds {
    every element, entry in result {
      (any source in sources { has_pair(source, element, entry) })
        or fallback is some(spare) and has_pair(spare, element, entry)
    }
  }

  // With no fallback, nothing is filled in, whatever the other sources have.
  claim if fallback is none
      and requests.any(request => not sources[request.source].has(request.element)) {
    fails
  }

  var mixed = BasisSet()
  for request in requests {
    element = request.element
    if mixed.has(element) { fail MixError.named_twice(element) }
    if sources[request.source].get(element) is some(entry) {
      mixed[element] = entry
    } else if fallback is some(spare) and spare.get(element) is some(entry) {
      mixed[element] = entry
    } else {
      fail MixError.missing(request)
    }
  }

  mixed
}

spec fn has_pair(set: BasisSet, element: Element, entry: Entry) -> Bool {
  set.get(element) is some(own)
    and own.functions == entry.functions
    and own.potential == entry.potential
}

spec fn names_each_once(requests: [Request]) -> Bool {
  every later in 0..requests.size {
    every earlier in 0..later { requests[earlier].element != requests[later].element }
  }
}
