// Says when two statements are of the same limit, and what amount a summary gives for each.
import unicode
import ./money { Money }
import ./numbering { Number }

pub data Limit { label: Text, amount: Money }

// One row of a policy's summary.
pub data StatedLimit { limit: Limit, clause: Number }

// The claims compare labels by this, and the code by `key`.
pub spec fn is_same_label(a: Text, b: Text) -> Bool { unicode.name_key(a) == unicode.name_key(b) }

// Labels that differ only in case name the same limit.
pub fn key(label: Text) -> Text { unicode.name_key(label) }

pub spec fn has_one_amount_each(summary: [StatedLimit]) -> Bool {
  every a in summary {
    every b in summary {
      not is_same_label(a.limit.label, b.limit.label) or a.limit.amount == b.limit.amount
    }
  }
}

// Whether the summary gives this amount for the label, or has no such label if the amount is none.
pub spec fn gives(summary: [StatedLimit], label: Text, amount: Money?) -> Bool {
  (amount is none or any stated in summary { is_same_label(stated.limit.label, label) })
    and every stated in summary {
      if is_same_label(stated.limit.label, label) { amount == stated.limit.amount }
    }
}

// A limit may be stated in several clauses, and an endorsement may have amended only some of them.
pub data Contradiction { first: Limit, later: Limit }

pub data Gathered {
  by_key: Map<Text, Limit>,  // The first statement of each limit, in the summary's order.
  contradictions: List<Contradiction>,
}

pub fn gather(summary: [StatedLimit]) -> Gathered {
  claim result.contradictions.is_empty() == has_one_amount_each(summary)
  claim every stated in summary { result.by_key.has(key(stated.limit.label)) }
  claim every found, limit in result.by_key {
    key(limit.label) == found and any stated in summary { stated.limit == limit }
  }

  // If nothing contradicts it, a limit's first statement stands for them all.
  claim if has_one_amount_each(summary) {
    every label: Text { gives(summary, label, result.by_key.get(key(label))?.amount) }
  }

  var by_key = Map<Text, Limit>(), contradictions = List<Contradiction>()
  for at, stated in summary {
    invariant every found, limit in by_key {
      key(limit.label) == found and any done in summary[..at] { done.limit == limit }
    }

    invariant every done in summary[..at] { by_key.has(key(done.limit.label)) }
    invariant if contradictions.is_empty() {
      every done in summary[..at] {
        by_key.get(key(done.limit.label))?.amount == done.limit.amount
      }
    } else {
      not has_one_amount_each(summary)
    }

    first = by_key.get_or_insert(key(stated.limit.label), stated.limit)
    if first.amount != stated.limit.amount {
      contradictions.push(Contradiction { first, later: stated.limit })
    }
  }

  Gathered { by_key, contradictions }
}
