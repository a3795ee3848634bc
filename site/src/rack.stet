// The heights that a juggler may choose from.
import random { Rng }

// There's no 1, since it would land before the rival had a beat in which to answer it.
pub const lowest = 2
pub const highest = 9
pub const height_count = highest - lowest + 1
const first_choices = 3

pub type Height = Int where lowest <= it <= highest

// Every height waits in a queue, and only those at the front can be thrown.
pub type Rack { pub readonly queue: List<Height>, pub readonly choice_count: Int }
  claim first_choices <= @choice_count <= height_count and @queue.size == height_count
  claim has_each_height_once(@queue)

spec fn has_each_height_once(queue: [Height]) -> Bool {
  every height: Height { queue.count_of(height) == 1 }
}

pub fn Rack.new(queue: [Height]) -> Rack {
  require queue.size == height_count
  require every height in lowest..=highest { queue.count(other => other == height) == 1 }

  Rack { queue, choice_count: first_choices }
}

// Odd and even heights alternate, so that everyone starts with two passes and one self.
pub fn Rack.shuffled(edit rng: Rng) -> Rack {
  claim result.choice_count == 3

  var odd: [Height; 4] = [3, 5, 7, 9], even: [Height; 4] = [2, 4, 6, 8]
  rng.shuffle(edit odd)
  rng.shuffle(edit even)
  queue = [odd[0], even[0], odd[1], even[1], odd[2], even[2], odd[3], even[3]]

  // Without this step, the proof needs a long search.
  prove every height: Height {
    queue.count_of(height) == odd.count_of(height) + even.count_of(height)
  }

  Rack { queue, choice_count: first_choices }
}

pub fn Rack.choices(self) -> [Height] {
  claim result.size == @choice_count and result.is_prefix_of(@queue)

  @queue[..@choice_count]
}

// A height that has been thrown goes to the back, and the next in the queue takes its place.
pub fn Rack.spend(edit self, height: Height) {
  require @choices().has(height)
  claim @choice_count == old @choice_count and @queue.last() == height
  claim every at, thrown in old @queue {
    if thrown == height { @queue == (old @queue).without(at) + [height] }
  }

  position = @queue.find(height) else panic("every choice is in the queue")
  @queue.push(@queue.remove(position))
}

pub fn Rack.widen(edit self) {
  claim @choices().size == min(old @choices().size + 1, height_count) and @queue == old @queue

  @choice_count = min(@choice_count + 1, height_count)
}
