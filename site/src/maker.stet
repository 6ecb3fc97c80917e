// Make the puzzle, which searches for the bells of the tune that's being written.
import ./draft { Draft }
import ./own_tune { OwnTune }
import ./search { NoPuzzle }
import ./song { Song }

// The draft is as it was at the press, since the fields may change during the search.
data Order { draft: Draft, song: Song }

pub data Made { draft: Draft, own: OwnTune }

pub helper maker(on.make: Made, on.give_up: NoPuzzle) {
  var order: Order? = none
  pub live is_casting = @order is not none

  // It cancels a search for another song, even if this draft is refused.
  pub fn begin(draft: Draft) {
    @order = none
    @order = Order { draft, song: draft.song() }
  }

  // Unlike an action, a task stops when the form is closed.
  task find_the_puzzle {
    restart on @order?.song

    song = @order?.song else return
    own = await search.puzzle_for(song) catch why {
      @order = none
      on.give_up(why)
      return
    }

    // The same song may have been ordered again meanwhile, from another draft.
    if @order is some(latest) { on.make(Made { draft: latest.draft, own }) }
  }
}
