// Matches each home with the policy that the old inputs give it.
import ./contract { Contract }
import ./differences { Differences }
import ./homes { Home }
import ./library { Library }
import ./limits
import ./policy { Policy }
import ./withholding { Withheld }

// The homes are in their table's order.
pub type OldInputs { source: Library, by_key: Map<Text, Home> }

pub fn OldInputs.new(take source: Library, all: [Home]) -> OldInputs {
  OldInputs { source, by_key: Map.of(all, home => (homes.key(home.id), home)) }
}

pub type Outcome = new_home | no_old_policy | compared(earlier: Contract, Differences)

pub fn OldInputs.compare(self, issued: Policy) -> Outcome {
  proved require limits.has_one_amount_each(issued.contract.limits())

  home = @by_key.get(homes.key(issued.home)) else return :new_home
  earlier = policy.issue(@source, home) catch Withheld(_) { return :no_old_policy }
  found = differences.find(earlier.contract, issued.contract)
  :compared(earlier.contract, found)
}

// Returns the ids that are only in the old table.
pub fn OldInputs.not_renewed(self, current: [Home]) -> List<Text> {
  renewed = Set.of(current.map(home => homes.key(home.id)))
  @by_key.filter_map((key, home) => if renewed.has(key) { none } else { home.id })
}

// This follows the home's id.
pub fn Outcome.describe(self) -> Text {
  match self {
    :new_home => "is new"
    :no_old_policy => "has no old policy"
    :compared(_, found) if found.is_empty() => "is unchanged"
    :compared(_, found) => "differs: limits {found.limits.size}, removed {found.removed.size}, "
      + "changed {found.changed.size}, added {found.added.size}, renumbered {found.renumbered.size}"
  }
}
