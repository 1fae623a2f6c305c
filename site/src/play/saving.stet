// Stores the game, and keeps this tab in step with the others. What there's no room for is kept
// here, so the other files needn't know whether the game that they see has been stored.
import storage
import ../rules/playthrough { Playthrough }
import ../rules/save { Save }
import ./seeds { new_seed, shuffled }

// This is played whenever there's no save that can be read.
var spare_game = shuffled(new_seed())

// A slot that has failed to write no longer follows other tabs, so the reader never writes.
live reader = storage.slot("game", Save(@spare_game))
live writer = storage.slot("game", Save(@spare_game))

// What there was no room to store, and the stored game that it was played on from.
data Unsaved { save: Save, follows: Playthrough? }
var unsaved: Unsaved? = none

// This tab's save, whether or not there was room for it, and the game in it.
internal live save = @unsaved?.save else @reader.value
internal live game = @save.game()

// Returns whether there was room. Either way, it's this tab's save from now on.
internal fn store(save: Save) -> ignorable Bool {
  @unsaved = none
  if save == @reader.value { return true }
  @writer.set(save)
  @reader.read_again()
  if @writer.has_failed { @unsaved = Unsaved { save, follows: @reader.found?.game() } }
  @unsaved is none
}

// The stored game wins, so unsaved moves are dropped once another tab has stored a different one.
// A tab that was frozen hasn't heard of that, so this is called before each change too.
internal fn catch_up() {
  @reader.read_again()
  if @reader.found is some(found) and found.game() != @unsaved?.follows { @unsaved = none }
}

// Once the spare has been played its cards can be seen, so it mustn't stand in again.
task renew_spare_game {
  run while (@unsaved is not none or @reader.found is not none)
    and @game.shuffle_seed == @spare_game.shuffle_seed

  @spare_game = shuffled(new_seed())
}

task follow_other_tabs {
  restart on @reader.found

  catch_up()
}
