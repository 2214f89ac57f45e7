// What each command does.
import io
import printf
import ./audit
import ./disk
import ./library { Library }
import ./moving
import ./plan
import ./refusal { refuse }
import ./report

// Returns whether everything works.
pub fn check(path: Path) -> Bool {
  found = audit.audit(disk.open_to_read(path).load())
  print(found.lines())
  found.problems.is_empty()
}

// Prints every write that the plan calls for, and the report that it would end with.
pub fn preview(path: Path, plan_text: Str) {
  orders = plan.parse("plan", plan_text)
  folder = disk.open_to_read(path)
  library = folder.load()
  check_published(library)
  schedule = moving.schedule(library, orders)
  folder.check_paths(schedule.run.stages)

  for stage in schedule.run.stages {
    print(stage.changes.map(change => "{stage.step.name} {change.path}").sorted())
  }

  print(report.lines(schedule.run.library, orders, schedule.counts))
}

fn check_published(library: Library) {
  problems = audit.published_problems(library, library.atlas())
  if problems.first() is some(problem) { fail refuse(problem) }
}

fn print(lines: [Text]) {
  io.write_stdout(lines.map(line => "{printf.replace_control_chars(line)}\n").join(""))
}
