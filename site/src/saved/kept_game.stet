// The one game that the browser keeps, which is the last that any tab has chosen or changed.
import storage
import ../levels/visit { KeptGame }
import ../rules/session { Session }

const key = "game"

// This is saved at every move, so a notice that storage is full would never go away.
live slot = storage.slot<KeptGame?>(key, none, shows_notice: false)

pub live value = @slot.value

pub fn keep(session: Session) { @slot.set(KeptGame.of(session)) }

// Leaves no game to come back, even if storage is full. The slot can't do that, since it saves none
// by writing "null", and any write may be refused.
pub fn erase() { _ = Storage.set(:local, key, none) }
