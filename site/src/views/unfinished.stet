// Stands in for the findings and the claims while an answer is missing or mistaken.
import locale
import ../saved
import ../steps

pub view Unfinished() {
  <section class="ticket unfinished">
    <h3>"The journey has to be in order first"</h3>
    <ul class="to-do">
      for position, leg in saved.answers.legs {
        number = position + 1
        <Problems id={leg.id} name="Leg {number}" number={number}/>
        for i, stop in leg.stops {
          <Problems id={stop.id} name="Leg {number}, stop {i + 1}" number={number}/>
        }
      }
    </ul>
  </section>
}

// The problems of the leg or the unbooked stop that has this id. `number` is the leg's.
view Problems(id: Int, name: Text, number: Int) {
  problems = saved.journey.problems.filter(problem => problem.id == id)
  missing: List<Text> =
    problems.filter(problem => problem.mistake is none).map(problem => "{problem.field.label}")

  if not missing.is_empty() {
    <li>
      <p>"{name} is missing {locale.list(missing)}."</p>
      <button class="small" on.click={steps.go_to(:booked, target: "leg-{number}")}>
        "Fill in"
      </button>
    </li>
  }
  for problem in problems key problem.field {
    mistake = problem.mistake else continue
    <li>
      <p>"{name}, {problem.field.label}: {mistake}"</p>
      <button
        class="small"
        on.click={steps.go_to(
          if problem.field.is_booked { :booked } else { :happened },
          target: "leg-{number}",
        )}
      >
        "Correct"
      </button>
    </li>
  }
}
