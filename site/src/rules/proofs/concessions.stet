// What the proofs about concessions use.
part of concessions

proof fn giving_less_is_transitive() {
  claim every a: Concession {
    every b: Concession {
      every c: Concession {
        if a.gives_no_more_than(b) and b.gives_no_more_than(c) { a.gives_no_more_than(c) }
      }
    }
  }
}

proof fn including_is_transitive() {
  claim every a: List<Zone> {
    every b: List<Zone> {
      every c: List<Zone> {
        if includes(a, b) and includes(b, c) { includes(a, c) }
      }
    }
  }
}

// It eases the need that the shortfall is about.
spec fn Concession.answers(self, shortfall: Shortfall) -> Bool {
  (self, shortfall) is (:area(_), :area(_))
    | (:frontage(_), :frontage(_))
    | (:owners(_), :owners)
    | (:zones(_), :zoning)
    | (:allow_all, :ruled_out)
    | (:area(_) | :frontage(_) | :allow_pieces, :no_piece(_, _))
}
