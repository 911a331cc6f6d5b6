// Finds links that lead out of a folder, by reading them. Any call that tried to follow one would
// be denied, and the runtime would then print advice that's meant for a programmer.

import file_details
import io
import system

// As on Linux. A longer chain is taken for a loop, which is left for the read to report.
const max_links = 40

// Whether following the name would leave the folder at any point. It looks at nothing outside.
pub fn leads_out(folder: Path, name: Str) -> Bool {
  var reached = List<Text>(), ahead: List<Text> = [name], followed = 0
  while not ahead.is_empty() and followed <= max_links {
    step = ahead.remove(0)
    if step == ".." {
      if reached.pop() is none { return true }
      continue
    }

    here = reached + [step]
    path = folder.inside(here.join("/")) else return false
    if file_details.metadata(path, follow: false)?.kind != :link {
      reached = here
      continue
    }

    target = system.decode_file_name(file_details.link_target(path))
    var steps = steps_of(target)
    if target.starts_with("/") {
      steps =
        steps_below(folder, steps) else guess_steps_below(folder, steps, here) else return true
      reached.clear()
    }

    ahead = steps + ahead
    followed += 1
  }

  false
}

fn steps_of(path: Str) -> List<Text> {
  path.split('/').filter(step => step != "" and step != ".").map(step => "{step}")
}

// What's left of an absolute target once it has entered the folder, if it's known to.
fn steps_below(folder: Path, target: [Text]) -> List<Text>? {
  for size in 1..=target.size {
    below = folder.relative_path_of("/" + target[..size].join("/")) catch e {
      if e is :unknown(reason) { fail io.error(folder, reason) }
      continue
    }

    return steps_of(below) + target[size..]
  }

  none
}

// The same, for a target that may name the folder by a relative link that the command line used.
// The program may not look up its working folder, so this is a guess: the target goes through that
// name to a file that's here. If it's wrong, the read is still denied, but with a longer message.
fn guess_steps_below(folder: Path, target: [Text], link: [Text]) -> List<Text>? {
  given = steps_of(folder.display())
  if folder.display().starts_with("/") or steps_of(io.real_path(folder)).ends_with(given) {
    return none
  }

  names = io.list_names(folder)
  for size, name in target {
    if not target[..size].ends_with(given) or not names.has(name) { continue }

    // If the rest is the link's own name, it's far likelier to be a file of that name in another
    // folder than a link to itself.
    if target[size..] != link { return copy target[size..] }
  }

  none
}
