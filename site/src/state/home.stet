// The sill, and which of its plants is being looked at.
import ../rules/hand_me_downs

pub var sill = hand_me_downs.first_sill()
pub var chosen = 1
pub live plant = @sill.residents[@chosen].plant

pub fn choose(index: Int) { @chosen = index.clamp(0, @sill.residents.size - 1) }
