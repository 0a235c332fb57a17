// Keeps count of the frames that each speaker owes. Frames don't say when they were spoken, so this
// is how the relay tells what a stall has held back from what's being said now.
must only panic explicitly

import ./clients { ClientId }
import ./microphone { max_stall }

// `ticks` is how many there have been since the speaker's last frame arrived. Their next `off_air`
// frames were said on hold or before a resume.
data Account { ticks: Size = 0, off_air: Size = 0 }

// Even a speaker who is on time sees one tick pass between two frames.
fn Account.owed(self) -> Size {
  if @ticks > 1 { @ticks } else { 0 }
}

// A speaker has an account from each frame until the next is over 3 s late.
pub type Ledger { accounts: Map<ClientId, Account> = Map() }

pub fn Ledger.new() -> Ledger { Ledger {} }

// Returns false if the frame is to be heard by nobody.
pub fn Ledger.note_frame(edit self, speaker: ClientId) -> Bool {
  off_air = @accounts.get(speaker)?.off_air else 0
  @accounts[speaker] = Account { off_air: max(off_air - 1, 0) }
  off_air == 0
}

pub fn Ledger.note_tick(edit self) {
  @accounts.retain((_, account) => account.ticks <= max_stall)
  for _, edit account in @accounts { account.ticks += 1 }
}

// Nobody is to hear the frames that the speaker owes now.
pub fn Ledger.discard_owed(edit self, speaker: ClientId?) {
  edit account = @accounts.get(speaker else return) else return
  account.off_air = max(account.off_air, account.owed())
}
