// Keeps count of the frames that each speaker owes. Frames don't say when they were spoken, so this
// is how the relay tells what a stall has held back from what's being said now.
must only panic explicitly

import ./clients { ClientId }
import ./microphone { max_stall }

// When a frame was said. It's `off_air` if that was on hold or before a resume.
pub type Said = off_air | before_dump | now

// `ticks` is how many there have been since the speaker's last frame arrived. The other two are how
// many of their next frames were said off air, and before a dump.
data Account { ticks: Size = 0, off_air: Size = 0, dumped: Size = 0 }

// Even a speaker who is on time sees one tick pass between two frames.
fn Account.owed(self) -> Size {
  if @ticks > 1 { @ticks } else { 0 }
}

// A speaker has an account from each frame until the next is over 3 s late.
pub type Ledger { accounts: Map<ClientId, Account> = Map() }

pub fn Ledger.new() -> Ledger { Ledger {} }

pub fn Ledger.note_frame(edit self, speaker: ClientId) -> Said {
  Account { off_air, dumped, .. } = (@accounts.get(speaker) else Account {})
  @accounts[speaker] = Account { off_air: max(off_air - 1, 0), dumped: max(dumped - 1, 0) }
  if off_air > 0 { :off_air } else if dumped > 0 { :before_dump } else { :now }
}

pub fn Ledger.note_tick(edit self) {
  @accounts.retain((_, account) => account.ticks <= max_stall)
  for _, edit account in @accounts { account.ticks += 1 }
}

// Nobody is to hear the frames that the speaker owes now.
pub fn Ledger.discard_owed(edit self, speaker: ClientId?) {
  edit account = @accounts.get(speaker else return) else return
  account.off_air = max(account.off_air, account.owed())
  account.dumped = 0
}

pub fn Ledger.dump_owed(edit self, speaker: ClientId?) {
  edit account = @accounts.get(speaker else return) else return
  account.dumped = max(account.dumped, account.owed())
}

pub fn Ledger.awaits_dumped(self, speaker: ClientId?) -> Bool {
  speaker is some(id) and @accounts.get(id) is some(account) and account.dumped > 0
}
