// Decides what becomes of each packet. Time is counted in ticks.
import random

pub type Percent = Int where 0 <= it <= 100
pub type Delay = Int where 1 <= it <= 65_535

pub data PacketFaults { loss: Percent, duplicates: Percent, max_delay: Delay }
pub data Traffic { sent: Int = 0, lost: Int = 0, duplicated: Int = 0 }

pub type Network {
  faults: PacketFaults,
  heals_at: Int,  // Nothing is lost from this tick on, so that messages settle even at 100% loss.
  rng: random.Rng,
  pub readonly traffic: Traffic = Traffic {},
}

pub fn Network.new(faults: PacketFaults, heals_at: Int, rng: random.Rng) -> Network {
  Network { faults, heals_at, rng }
}

// Returns the delay of each copy that arrives of a packet that's sent `now`. Delays differ, so
// packets also overtake each other.
pub fn Network.carry(edit self, now: Int) -> List<Int> {
  // The counts say what became of the packet.
  claim @traffic.sent == old @traffic.sent + 1
  claim @traffic.lost == old @traffic.lost + Int(result.size == 0)
  claim @traffic.duplicated == old @traffic.duplicated + Int(result.size == 2)
  claim result.size <= 2 and every delay in result { 1 <= delay <= @faults.max_delay }

  @traffic.sent += 1
  if now < @heals_at and @rng.below(100) < @faults.loss {
    @traffic.lost += 1
    return []
  }

  var delays: List<Int> = [@rng.between(1, @faults.max_delay)]
  if @rng.below(100) < @faults.duplicates {
    @traffic.duplicated += 1
    delays.push(@rng.between(1, @faults.max_delay))
  }

  delays
}
