// Carries out a plan on a laptop that has just woken.
import ./final_copy
import ./memory { Frame, Memory, Page, page_size }
import ./plan { Laptop, Plan }

// This stands for the loader's code and data.
const loader_page: Page = [0xcc; page_size]

// Returns memory as it is on waking, with zeros in every frame but the loader's.
pub fn wake(laptop: Laptop) -> Memory {
  var memory = Memory(laptop.frame_count)
  for frame in laptop.loader.iter() { memory.write(frame, loader_page) }
  memory
}

// Asks `read_page` for each saved page, lowest home first, and leaves each one in its home.
pub fn restore<E>(edit memory: Memory, plan: Plan, read_page: fn(Frame) -> Page fails E) {
  require memory.frame_count() == plan.laptop.frame_count

  load(edit memory, plan, read_page)
  hand_over(edit memory, plan)
}

// The loader is still running here, so it can give up if a page can't be read.
fn load<E>(edit memory: Memory, plan: Plan, read_page: fn(Frame) -> Page fails E) {
  var next = 0
  while plan.laptop.saved.first_from(next) is some(home) {
    memory.write(plan.landing(home), read_page(home))
    next = home + 1
  }
}

fn hand_over(edit memory: Memory, plan: Plan) {
  require memory.frame_count() == plan.laptop.frame_count

  planned = plan.final_copy else return
  planned.install(edit memory)
  final_copy.run(edit memory, planned.registers(), proof_only(planned))
}
