// Holding off a prune, so that a command can read backups and segments while writers go on.
import io
import ./catalog { Catalog }
import ./history { Stamp }
import ./manifest { Manifest, Turn }

pub const lock_name = "prune.lock"

// A catalog whose backups and segments can't be pruned until this is dropped. It doesn't hold up
// writers. Whatever reads those files outside a writer's turn takes one.
pub type HeldFiles {
  lock: io.Lock,
  head: Stamp,  // the catalog's latest commit
  pub readonly dir: Path,
  pub readonly catalog: Catalog,
}

// Pruning holds the files alone. Take this before the manifest's lock.
pub fn hold(take dir: Path, alone: Bool = false) -> HeldFiles {
  claim if succeeds {
    last manifest.load_between_turns returned state
      and result.head == state.head
      and identical(result.catalog, state.catalog)
  }

  // Locking would create the file, even in a folder that isn't a store.
  _ = manifest.load_between_turns(dir)
  lock = io.lock("{dir}/{lock_name}", shared: not alone)
  state = manifest.load_between_turns(dir)  // A prune may have finished while this was waiting.
  HeldFiles { lock, dir, head: state.head, catalog: state.catalog }
}

// Catches up with what has been committed or backed up since the catalog was read. Returns the
// manifest that it has caught up with.
pub fn HeldFiles.refresh(edit self) -> Manifest {
  claim if succeeds { @head == result.head and identical(@catalog, result.catalog) }
  claim if succeeds {
    every backup in old @catalog.backups { @catalog.backups.has(backup) }
  }

  claim if succeeds {
    any Manifest.check_still_has(state, _, commit) returned _ {
      identical(state, result) and commit == old @head
    }
  }

  state = manifest.load_between_turns(@dir)
  @check_nothing_lost_in(state)
  @head = state.head
  @catalog = state.catalog
  state
}

// Takes a turn in which to act on what was worked out from the held catalog.
pub fn HeldFiles.take_turn(self) -> Turn {
  claim if succeeds {
    any Manifest.check_still_has(state, _, commit) returned _ {
      identical(state, result.state) and commit == @head
    }
  }

  claim if succeeds {
    every backup in @catalog.backups { result.state.catalog.backups.has(backup) }
  }

  turn = manifest.take_turn(@dir)
  @check_nothing_lost_in(turn.state)
  turn
}

// Fails if a later manifest has lost anything that was read from this one. One that has the latest
// commit has all of the earlier ones too, and no prune can have dropped a backup meanwhile.
fn HeldFiles.check_nothing_lost_in(self, later: Manifest) {
  later.check_still_has(@dir, @head)
  if @catalog.backups.first_where(backup => not later.catalog.backups.has(backup)) is some(lost) {
    fail manifest.Lost.backup(lost.id)
  }
}
