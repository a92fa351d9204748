// The rules for banning a player, lifting their ban and removing their score.
import ./entries { Changes, Entry, Tree }
import ./formats { Features }
import ./standings { balance }

// All that a board knows of a name. `entry` is held aside if they're banned, and otherwise listed.
pub data Status { player: Text, entry: Entry? = none, is_banned: Bool = false }

pub type Action = ban | unban | remove

pub fn Status.after(self, action: Action) -> Status {
  claim result.player == @player

  // A ban and an unban leave the score and its turn alone, and nothing here brings a score back.
  claim result.entry == if action is :remove { none } else { @entry }
  claim result.is_banned == (action is :ban or (@is_banned and action is not :unban))

  match action {
    :ban => Status { ..self, is_banned: true }
    :unban => Status { ..self, is_banned: false }
    :remove => Status { ..self, entry: none }
  }
}

// Returns the entry that's live for this player in one kind of tree.
pub fn Status.entry_in(self, tree: Tree) -> Entry? {
  match tree {
    :by_place | :by_player => if @is_banned { none } else { @entry }
    :held => if @is_banned { @entry } else { none }
    :banned => if @is_banned { ban_of(@player) } else { none }
  }
}

// A ban is saved as an entry, of which only the name means anything.
pub fn ban_of(player: Str) -> Entry { Entry { player, score: 0, turn: 0 } }

// Returns the records that carry out the action. They must be saved together.
pub fn Status.changes_for(self, action: Action) -> Changes {
  claim result.features.is_moderated
  claim every tree: Tree {
    every entry: Entry {
      balance(result.records(tree), entry) == @shift(action, tree, entry)
    }
  }

  next = @after(action)
  Changes {
    listed: entries.replacement(@entry_in(:by_place), next.entry_in(:by_place)),
    held: entries.replacement(@entry_in(:held), next.entry_in(:held)),
    banned: entries.replacement(@entry_in(:banned), next.entry_in(:banned)),
    features: Features { is_moderated: true },
  }
}

// What an action has to add to an entry's balance in one kind of tree. What was live stops being
// so, what should be live starts, and nothing else changes.
pub spec fn Status.shift(self, action: Action, tree: Tree, entry: Entry) -> Int {
  Int(@after(action).entry_in(tree) == entry) - Int(@entry_in(tree) == entry)
}

// A ban holds a listed score aside, and no action lists one for someone who is banned afterward.
pub proof fn the_banned_stay_off(status: Status, action: Action) {
  claim if not status.is_banned and status.entry is some(entry) {
    balance(status.changes_for(:ban).listed, entry) == -1
      and balance(status.changes_for(:ban).held, entry) == 1
  }

  claim balance(status.changes_for(action).banned, ban_of(status.player))
    == Int(status.after(action).is_banned) - Int(status.is_banned)

  claim if status.after(action).is_banned {
    every record in status.changes_for(action).listed { record.kind is :cancellation }
  }
}

// Lifting a ban lists the very entry that it took off, so that ranks as it always would have.
pub proof fn an_unban_undoes_a_ban(status: Status) {
  require not status.is_banned
  claim status.after(:ban).after(:unban) == status
  claim every entry: Entry {
    balance(status.changes_for(:ban).listed + status.after(:ban).changes_for(:unban).listed, entry)
      == 0
  }
}

// A removal cancels a score, whether it's listed or held, and no action then lists it or holds it.
pub proof fn a_removed_score_stays_gone(status: Status, action: Action) {
  claim if status.entry is some(entry) {
    changes = status.changes_for(:remove)
    balance(if status.is_banned { changes.held } else { changes.listed }, entry) == -1
  }

  claim status.after(:remove).changes_for(action).listed == []
  claim status.after(:remove).changes_for(action).held == []
}

// Sending an action again changes nothing.
pub proof fn actions_can_be_repeated(status: Status, action: Action) {
  claim status.after(action).changes_for(action).is_empty()
}
