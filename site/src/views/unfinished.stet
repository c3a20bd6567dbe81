// Stands in for the findings and the claims while an answer is missing or mistaken.
import locale
import ../interview/reading { Problem }
import ../saved
import ../steps

pub view Unfinished() {
  <section class="ticket unfinished">
    <h3>"The journey has to be in order first"</h3>
    <ul class="to-do">
      for position, leg in saved.answers.legs {
        <LegProblems
          number={position + 1}
          problems={saved.journey.problems.filter(problem => problem.leg_id == leg.id)}
        />
      }
    </ul>
  </section>
}

view LegProblems(number: Int, problems: List<Problem>) {
  missing: List<Text> =
    problems.filter(problem => problem.mistake is none).map(problem => "{problem.field.label}")

  if not missing.is_empty() {
    <li>
      <p>"Leg {number} is missing {locale.list(missing)}."</p>
      <button class="small" on.click={steps.go_to(:booked, target: "leg-{number}")}>
        "Fill in"
      </button>
    </li>
  }
  for problem in problems key problem.field {
    mistake = problem.mistake else continue
    <li>
      <p>"Leg {number}, {problem.field.label}: {mistake}"</p>
      <button
        class="small"
        on.click={steps.go_to(
          if problem.field.is_booked { :booked } else { :happened },
          target: "leg-{number}",
        )}
      >
        "Correct"
      </button>
    </li>
  }
}
