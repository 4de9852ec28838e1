// Carries out a plan on a laptop that has just woken.
import ./final_copy
import ./memory { Frame, Memory, Page, PageCount, fetch, is_filled, page_size, zero_page }
import ./plan { Laptop, Plan }

// This stands for the loader's code and data.
const loader_page: Page = [0xcc; page_size]

// Returns memory as it is on waking, with the loader in its frames.
pub fn wake(laptop: Laptop) -> Memory {
  claim result.frame_count() == laptop.frame_count
  claim result.shows(laptop.off_limits)
  claim before Memory.write(_, frame, _) { not laptop.off_limits.has(frame) }
  claim never panics

  var memory = Memory(laptop.frame_count, laptop.off_limits)
  for frame in laptop.loader.iter() {
    invariant memory.shows(laptop.off_limits)

    memory.write(frame, loader_page)
  }

  memory
}

// Asks `read_page` for each saved page, lowest home first, and leaves each one in its home.
pub fn carry_out<E>(edit memory: Memory, plan: Plan, read_page: fn(Frame) -> Page fails E) {
  require memory.frame_count() == plan.laptop.frame_count

  // Every saved page is read, and ends up in its original frame with the bytes that were read.
  claim if succeeds {
    every home: Frame {
      if plan.laptop.saved.has(home) { fetch(home, _) returned _ }
    }
  }

  claim if succeeds {
    every fetch(home, _) returned page { memory.at(home) == page }
  }

  claim before fetch(home, _) { is_next(plan.laptop, home) }

  // Nothing but the final copy touches the loader's frames.
  claim before Memory.write(_, frame, _) { not plan.laptop.loader.has(frame) }
  claim before final_copy.run(handed, _, _) { is_loader_intact(plan.laptop, old memory, handed) }
  claim never uses Memory.copy_page except [final_copy.run]

  // Nothing writes to a reserved frame or a hole, in loading or in the final copy.
  claim before Memory.write(_, frame, _) { not plan.laptop.off_limits.has(frame) }
  claim before Memory.copy_page(_, _, target) { not plan.laptop.off_limits.has(target) }
  claim keeps_clear(plan.laptop, old memory, memory)

  // If a page can't be read, the loader is still there to say so.
  claim if fails { is_loader_intact(plan.laptop, old memory, memory) }
  claim if fails { hand_over never called }

  load(edit memory, plan, read_page)
  hand_over(edit memory, plan)
}

// True if this is the lowest saved frame whose page hasn't been read.
spec fn is_next(laptop: Laptop, home: Frame) -> Bool {
  laptop.saved.has(home) and every other: Frame {
    (fetch(other, _) returned _) == (other < home and laptop.saved.has(other))
  }
}

pub spec fn is_loader_intact(laptop: Laptop, before: Memory, memory: Memory) -> Bool {
  every frame: Frame {
    if laptop.loader.has(frame) { memory.at(frame) == before.at(frame) }
  }
}

spec fn keeps_clear(laptop: Laptop, before: Memory, memory: Memory) -> Bool {
  every frame: Frame {
    if laptop.off_limits.has(frame) { memory.at(frame) == before.at(frame) }
  }
}

// The loader is still running here, so it can give up if a page can't be read.
fn load<E>(edit memory: Memory, plan: Plan, read_page: fn(Frame) -> Page fails E) {
  claim memory.frame_count() == (old memory).frame_count()
  claim is_loader_intact(plan.laptop, old memory, memory)
  claim keeps_clear(plan.laptop, old memory, memory)
  claim before Memory.write(_, frame, _) { not plan.laptop.loader.has(frame) }
  claim before Memory.write(_, frame, _) { not plan.laptop.off_limits.has(frame) }
  claim if succeeds {
    every home: Frame {
      if plan.laptop.saved.has(home) { fetch(home, _) returned _ }
    }
  }

  claim if succeeds {
    every fetch(home, _) returned page {
      plan.laptop.saved.has(home) and memory.at(plan.landing(home)) == page
    }
  }

  var next = 0
  while plan.laptop.saved.first_from(next) is some(home) {
    invariant every done: Frame {
      if done < next and plan.laptop.saved.has(done) { fetch(done, _) returned _ }
    }

    invariant every fetch(done, _) returned page {
      done < next and plan.laptop.saved.has(done) and memory.at(plan.landing(done)) == page
    }

    memory.write(plan.landing(home), fetch(home, read_page))
    next = home + 1
  }
}

fn hand_over(edit memory: Memory, plan: Plan) {
  require memory.frame_count() == plan.laptop.frame_count
  claim every home: Frame {
    if plan.laptop.saved.has(home) { memory.at(home) == (old memory).at(plan.landing(home)) }
  }

  claim before final_copy.run(handed, _, _) { is_loader_intact(plan.laptop, old memory, handed) }
  claim before Memory.write(_, frame, _) { not plan.laptop.loader.has(frame) }
  claim before Memory.write(_, frame, _) { not plan.laptop.off_limits.has(frame) }
  claim before Memory.copy_page(_, _, target) { not plan.laptop.off_limits.has(target) }
  claim keeps_clear(plan.laptop, old memory, memory)
  claim never panics

  planned = plan.final_copy else return
  planned.install(edit memory)
  final_copy.run(edit memory, planned.registers(), proof_only(planned))
}

// True if the frame is no page's home, and the loader or the final copy could have used it.
pub spec fn is_clearable(laptop: Laptop, frame: Int) -> Bool {
  laptop.is_safe(frame) or (laptop.loader.has(frame) and not laptop.saved.has(frame))
}

pub spec fn clearable_count(laptop: Laptop) -> Int {
  range_list(0, laptop.frame_count).count(frame => is_clearable(laptop, frame))
}

// True if there are only zeros where the waiting pages and the final copy's code, tables and list
// were, and where the loader was, unless a saved page belongs there.
pub spec fn has_no_trace(memory: Memory, plan: Plan) -> Bool {
  (every frame: Frame {
    if plan.laptop.loader.has(frame) and not plan.laptop.saved.has(frame) {
      is_filled(memory.at(frame), 0)
    }
  })
    and if plan.final_copy is some(planned) {
      (every move in planned.moves { is_filled(memory.at(move.waiting), 0) })
        and every frame: Frame {
          if planned.runs_from(frame) { is_filled(memory.at(frame), 0) }
        }
    }
}

// Zeros the frames that weren't saved, and returns how many. Reserved frames and holes are left
// out, since they mustn't be written, and so nothing was left in them.
pub fn clear(edit memory: Memory, laptop: Laptop) -> PageCount {
  require memory.frame_count() == laptop.frame_count
  claim memory.frame_count() == laptop.frame_count
  claim every frame: Frame {
    memory.at(frame) == if is_clearable(laptop, frame) { zero_page } else { (old memory).at(frame) }
  }

  claim result == clearable_count(laptop)
  claim if (old memory).shows(laptop.off_limits) { memory.shows(laptop.off_limits) }
  claim before Memory.clear(_, frame) { not laptop.off_limits.has(frame) }
  claim never panics

  var cleared = 0
  for frame in 0..laptop.frame_count {
    invariant memory.frame_count() == laptop.frame_count
    invariant cleared == range_list(0, frame).count(done => is_clearable(laptop, done))
    invariant every other: Frame {
      memory.at(other)
        == if other < frame and is_clearable(laptop, other) {
          zero_page
        } else {
          (old memory).at(other)
        }
    }

    if laptop.saved.has(frame) or laptop.off_limits.has(frame) { continue }
    memory.clear(frame)
    cleared += 1
  }

  cleared
}
