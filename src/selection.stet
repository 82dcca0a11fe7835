// The player's place in a list that changes by itself, as the bench and the basket do.

// `is_lost` says that the chosen item has gone, so the player didn't choose what's at `at` now.
pub data Selection { at: Size = 0, is_lost: Bool = false }

// Keeps to the chosen item as the list goes from `before` to `after`. Of items that are equal, the
// earliest are taken to be the ones that went.
pub fn Selection.follow<T: Equal>(edit self, before: [T], after: [T]) {
  // It's on the same item, or else it says that it's lost, and one like it really has gone.
  claim if old @at < before.size and not @is_lost {
    @at < after.size and after[@at] == before[old @at]
  }

  claim if old @is_lost { @is_lost }
  claim if @is_lost and not old @is_lost {
    old @at < before.size
      and after.count(item => item == before[old @at])
        < before.count(item => item == before[old @at])
  }

  chosen = before.get(@at) else return
  gone = max(before.count(item => item == chosen) - after.count(item => item == chosen), 0)
  ahead = before[..@at].count(item => item == chosen) - gone
  var passed = 0
  for at, item in after {
    invariant passed == after[..at].count(each => each == chosen)
    invariant ahead < 0 or passed <= ahead

    if item != chosen { continue }
    if passed == ahead {
      @at = at
      return
    }

    passed += 1
  }

  @is_lost = true
}

// Returns false, just once, if the chosen item has gone. The key that asked should then do nothing,
// since it may have been meant for that item.
pub fn Selection.confirm(edit self) -> Bool { not replace(edit @is_lost, false) }
