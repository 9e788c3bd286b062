// A print shop has more work than it can finish on time. Times are minutes from now.
import deadlines { Goal, Job, Plan }

fn show(plan: Plan) {
  label = if plan.is_optimal() { "optimal" } else { "may not be optimal" }
  Console.print("{plan.goal.name} = {plan.cost} ({label}, by {plan.method.name})")
  for slot in plan.slots {
    status = if slot.is_late() { "{slot.lateness} late" } else { "on time" }
    times = "{slot.start} to {slot.finish}"
    Console.print("  {slot.job.name.pad_end(9)}{times.pad_end(12)}{status}")
  }

  Console.print("")
}

fn main() {
  jobs = [
    Job { name: "banner", duration: 50, due: 60 },
    Job { name: "flyers", duration: 20, due: 40 },
    Job { name: "thesis", duration: 30, due: 75 },
    Job { name: "binding", duration: 15, due: 70, weight: 5, after: ["thesis"] },
    Job { name: "menus", duration: 25, due: 95, weight: 2 },
  ]

  for goal in Goal.all { show(deadlines.solve(jobs, goal)) }

  var plan = deadlines.solve(jobs, :late_jobs)
  due = plan.promise(10)
  Console.print("A customer wants 10 minutes of posters. We can promise them by {due}.")
  plan.add(Job { name: "posters", duration: 10, due })
  show(plan)
}
