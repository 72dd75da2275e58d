// One cell of the sky, and what a drop does to it.

// Cold air that has gathered this many drops becomes a cloud.
pub const drops_to_condense = 2

pub type CloudWater = Int where 1 <= it <= 9
pub type Gathered = Int where 0 <= it < drops_to_condense

// Warm air is either dry or damp. Cold air never turns damp. It stays dry, and gathers drops until
// it has enough to become a cloud.
pub type Cell = dry | damp | cold(gathered: Gathered) | cloud(drops: CloudWater)

pub fn Cell.water(self) -> Int {
  match self {
    :dry => 0
    :damp => 1
    :cold(gathered) => gathered
    :cloud(drops) => drops
  }
}

pub fn Cell.is_cloud(self) -> Bool { self is :cloud(_) }

// Whether a falling drop stops here.
pub fn Cell.is_dry(self) -> Bool { self is :dry | :cold(_) }

// What a dry cell becomes when it absorbs a drop.
pub fn Cell.after_absorbing(self) -> Cell {
  require @is_dry()
  claim result.water() == @water() + 1
  claim result.is_cloud() == (result.water() == drops_to_condense)

  :cold(gathered) = self else return :damp
  if gathered + 1 == drops_to_condense { :cloud(drops_to_condense) } else { :cold(gathered + 1) }
}

// What a cloud becomes when it lets a drop fall. Its last drop leaves dry air behind.
pub fn Cell.after_raining(self) -> Cell {
  require @is_cloud()
  claim result.water() == @water() - 1

  if @water() == 1 { :dry } else { :cloud(@water() - 1) }
}
