// The frame around the steps: their tabs, a heading, and the way back and on.
import icons { Icon }
import widgets/tabs
import ../saved
import ../steps { Step }
import ./booked { BookedStep }
import ./chart { Chart }
import ./claim_list { ClaimsStep, Total }
import ./findings { FindingsStep }
import ./happened { HappenedStep }
import ./receipt_list { ReceiptsStep }
import ./unfinished { Unfinished }

pub view Interview(step: Step) {
  <main class="interview">
    <tabs.Tabs
      id="steps"
      class="steps"
      aria-label="Steps"
      items={Step.all}
      selected={step}
      on.select={steps.go_to(value)}
    >
      view label(item) {
        <span class="step-number" aria-hidden="true">"{Int(item) + 1}"</span>
        <span class="step-name">{item.label}</span>
      }
    </tabs.Tabs>
    <tabs.Panel id="steps" class="step step-{step.name}">
      <div class="questions">
        <hgroup><h1 id="heading" tabindex="-1">{step.heading}</h1><p>{step.hint}</p></hgroup>
        match step {
          :booked => <BookedStep/>
          :happened => <HappenedStep/>
          :receipts => <ReceiptsStep/>
          :findings => if saved.settlement is some(settled) {
            <FindingsStep settled={settled}/>
          } else {
            <Unfinished/>
          }
          :claims => if saved.settlement is some(settled) {
            <ClaimsStep settled={settled}/>
          } else {
            <Unfinished/>
          }
        }
        <Onward step={step}/>
      </div>
      if step is :booked | :happened | :receipts { <SoFar/> }
    </tabs.Panel>
  </main>
}

view Onward(step: Step) {
  fn turn_to(next: Step) {
    Window.focus("heading")
    steps.go_to(next)
  }

  <footer class="row onward">
    if Step.all.get(Int(step) - 1) is some(previous) {
      <button class="ghost" on.click={turn_to(previous)}>
        <Icon name={icons.arrow_left}/>"Back"
      </button>
    }
    if Step.all.get(Int(step) + 1) is some(next) {
      <button class="primary end" on.click={turn_to(next)}>
        "Next: {next.label}"<Icon name={icons.arrow_right}/>
      </button>
    }
  </footer>
}

view SoFar() {
  <aside class="board so-far" aria-label="Your journey">
    <h2 class="eyebrow">"Your journey"</h2>
    if saved.journey.booked.is_empty() {
      <p>"It'll be drawn here as soon as the first leg has its places and times."</p>
    }
    <Chart answers={saved.answers} journey={saved.journey}/>
    if saved.settlement is some(settled) and not settled.claims.is_empty() {
      <Total settled={settled}/>
    }
  </aside>
}
