// Adds up a parade's applause, block by block.
import ./route { Block }
import ./spectator { Spectator }

pub data Tally { applause: Int = 0, cheers: Int = 0 }

// Returns a tally for each block, in the order of `Block.all`.
pub fn by_block(people: [Spectator]) -> List<Tally> {
  claim result.size == Block.all.size

  // A block gets the applause of its own spectators, and counts each of them once.
  claim every block: Block {
    result[Int(block)].applause == applause_in(people, block)
      and result[Int(block)].cheers == cheers_in(people, block)
  }

  // No applause is lost or made up on the way to the map.
  claim result.sum(tally => tally.applause) == people.sum(person => person.applause())

  var tallies = List.filled(Block.all.size, Tally {})
  for person in people {
    if person.cheer is some(cheer) {
      tallies[Int(person.block)].applause += cheer.applause
      tallies[Int(person.block)].cheers += 1
    }
  }

  tallies
}

spec fn applause_in(people: [Spectator], block: Block) -> Int {
  people.sum(person => if person.block == block { person.applause() } else { 0 })
}

spec fn cheers_in(people: [Spectator], block: Block) -> Int {
  people.count(person => person.block == block and person.cheer is not none)
}
