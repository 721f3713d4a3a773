// An adviser for a smallholder who has to sell some teak.
import icons { Icon }
import messages
import site
import widgets/dialog
import widgets/tabs
import widgets/toasts
import ./advice { Advice }
import ./editor { Editor }
import ./family
import ./grove_view { GroveView }
import ./need { Question, Verdict }
import ./prices { Prices }
import ./tree_list { TreeList }

const config = site.Config { base: "./" }

table Say | text: Literal? {
  title   | `Which Teak to Cut`
  tagline | `Raise the money, and keep the trees with the most growing left to do.`
  steps   | `Steps`
  trees   | `Trees`
  prices  | `Prices`
  advice  | `Advice`
}

Say is translated

type Step = trees | prices | advice

table step_name(step: Step) -> Text {
  :trees  => say(:trees)
  :prices => say(:prices)
  :advice => say(:advice)
}

view Page() {
  var step = if family.trees.is_empty() { Step.trees } else { Step.advice }

  <main class="page">
    <Masthead/>
    <section class="hero">
      <div class="hero-words">
        <Question/>
        <Verdict/>
      </div>
      <GroveView/>
    </section>
    <tabs.Tabs
      id="steps"
      class="steps screen-only"
      aria-label={say(:steps)}
      items={Step.all}
      selected={@step}
      on.select={@step = value}
    >
      view label(each_step) { {step_name(each_step)} }
    </tabs.Tabs>
    <tabs.Panel id="steps">
      match @step {
        :trees => <TreeList/>
        :prices => <Prices/>
        :advice => <Advice/>
      }
    </tabs.Panel>
    <Editor/>
    <dialog.ConfirmDialog/>
    <toasts.ToastList/>
  </main>
}

view Masthead() {
  <header class="masthead">
    <Icon name={icons.tree_deciduous}/>
    <hgroup>
      <h1>{say(:title)}</h1>
      <p>{say(:tagline)}</p>
    </hgroup>
  </header>
}
