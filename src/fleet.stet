// A project's runners by their labels. Comparing each of 1,000 jobs with each of 1,000 runners
// would take longer than a change may.
import bitset { BitSet }
import ./names { Label }

// `offers` has each runner's labels, and `holders` has the positions of the runners with each
// label.
pub type Fleet {
  pub readonly offers: ProofOnly<List<Set<Label>>> = proof_only([]),
  size: Size = 0,
  holders: Map<Label, BitSet> = Map(),
}
  claim @size == @offers.size
  claim every label: Label {
    every at: Int {
      is_holder(@holders, label, at) == (0 <= at < @size and @offers[at].has(label))
    }
  }

spec fn is_holder(holders: Map<Label, BitSet>, label: Label, at: Int) -> Bool {
  holders.get(label) is some(found) and found.has(at)
}

pub fn Fleet.new() -> Fleet { Fleet {} }

pub fn Fleet.add_runner(edit self, labels: Set<Label>) {
  claim identical(@offers, old @offers + [labels])

  for label in labels {
    invariant every each: Label {
      every at: Int {
        is_holder(@holders, each, at)
          == (is_holder(old @holders, each, at)
            or (at == @size and labels.has(each) and not _rest.has(each)))
      }
    }

    @holders.get_or_insert(label, BitSet.new()).add(@size)
  }

  @size += 1
  @offers = proof_only(@offers + [labels])
}

// Whether one runner has all of these labels.
pub fn Fleet.can_take(self, wanted: [Label]) -> Bool {
  claim result == any offer in @offers {
    every label in wanted { offer.has(label) }
  }

  var suitable = BitSet.new().complement(@size)
  for done, label in wanted {
    invariant every at: Int {
      suitable.has(at)
        == (0 <= at < @size and every each in wanted[..done] { @offers[at].has(each) })
    }

    suitable.retain_all(@holders.get(label) else return false)
  }

  suitable.first_from(0) is not none
}
