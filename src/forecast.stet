// What a van's children would eat if it left with certain food. Plans are compared by this.
import ./kitchen { Van }
import ./rationing { HotFood }
import ./serving { ColdStore }

// The children who get no meal, and those who get no hot one. Less is better, in that order.
pub data Shortfall { missing: Int = 0, not_hot: Int = 0 }

pub Shortfall is Ordered

// `store` is what's left for later vans.
pub data Outlook { shortfall: Shortfall = Shortfall {}, store: ColdStore }

// The food is shared out just as it will be when the van leaves.
pub fn foresee(van: Van, food: HotFood, store: ColdStore) -> Outlook {
  var outlook = Outlook { store }
  for school, proposals in rationing.share_out(van.schools, food, store) {
    for at, class in van.schools[school].classes {
      :cold(share) = proposals[at] else continue
      outlook.shortfall.missing += outlook.store.cold_serving(class, share).missing
      outlook.shortfall.not_hot += class.portions
    }
  }

  outlook
}
