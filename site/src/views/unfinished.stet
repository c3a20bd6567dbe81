// Stands in for the findings and the claims while an answer is missing or mistaken.
import locale
import ../rules/journey { BookedIndex }
import ../saved
import ../steps

pub view Unfinished() {
  <section class="ticket unfinished">
    <h3>"The journey has to be in order first"</h3>
    <ul class="to-do">
      for booked_index, leg in saved.answers.legs {
        number = booked_index + 1
        <Problems id={leg.id} name="Leg {number}" booked_index={booked_index}/>
        for i, stop in leg.stops {
          <Problems id={stop.id} name="Leg {number}, stop {i + 1}" booked_index={booked_index}/>
        }
      }
    </ul>
  </section>
}

// The problems of the leg or the unbooked stop that has this id. A stop is on its leg's card.
view Problems(id: Int, name: Text, booked_index: BookedIndex) {
  problems = saved.journey.problems.filter(problem => problem.id == id)
  missing: List<Text> =
    problems.filter(problem => problem.mistake is none).map(problem => "{problem.field.label}")

  if not missing.is_empty() {
    <li>
      <p>"{name} is missing {locale.list(missing)}."</p>
      <button class="small" on.click={steps.go_to_leg(:booked, booked_index)}>"Fill in"</button>
    </li>
  }
  for problem in problems key problem.field {
    mistake = problem.mistake else continue
    <li>
      <p>"{name}, {problem.field.label}: {mistake}"</p>
      <button
        class="small"
        on.click={steps.go_to_leg(
          if problem.field.is_booked { :booked } else { :happened },
          booked_index,
        )}
      >
        "Correct"
      </button>
    </li>
  }
}
