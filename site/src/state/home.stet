// The sill, which of its plants is being looked at, and the passing of time.
import ../rules/bed { Spout }
import ../rules/hand_me_downs
import ../rules/pot { Pot }
import ../rules/roots { Roots }
import ../rules/sill { Resident, Routine, most_plants }
import ../rules/water { Amount }

pub var sill = hand_me_downs.first_sill()
pub var chosen = 1
pub live plant = @sill.residents[@chosen].plant
pub live routine = @sill.residents[@chosen].routine

pub fn choose(index: Int) { @chosen = index.clamp(0, @sill.residents.size - 1) }

pub fn adopt(resident: Resident) {
  if @sill.residents.size >= most_plants { return }
  @sill.residents.push(resident)
  choose(@sill.residents.size - 1)
}

// The plant is known by its seed, since the sill may have changed while the player was asked.
pub fn give_away(seed: u32) {
  index = @sill.residents.find_where(resident => resident.plant.seed == seed) else return
  if @sill.residents.size == 1 { return }
  _ = @sill.residents.remove(index)
  choose(@chosen)
}

pub fn water_plant(spout: Spout, ml: Amount) { @sill.residents[@chosen].plant.water(spout, ml) }
pub fn empty_saucer() { @sill.residents[@chosen].plant.empty_saucer() }
pub fn put_back(ball: Roots) { _ = @sill.residents[@chosen].plant.put_back(ball) }
pub fn repot(ball: Roots, pot: Pot) -> Bool { @sill.residents[@chosen].plant.repot(ball, pot) }
pub fn set_routine(changed: Routine) { @sill.residents[@chosen].routine = changed }

// The days go by one at a time, so that the leaves can be watched. A second wait follows the first.
pub action pass_days(count: Int) {
  queue if running

  for _ in 0..count {
    @sill.pass_day()
    await sleep(if count > 7 { 110ms } else { 220ms })
  }
}
