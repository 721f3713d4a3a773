// An adviser for a smallholder who has to sell some teak.
import icons { Icon }
import locale
import messages
import site
import widgets/dialog
import widgets/tabs
import widgets/toasts
import ./advice { Advice }
import ./buyer_tabs
import ./comparison { Survey }
import ./editor { Editor }
import ./example { example_plot }
import ./example_view { ExampleTrees }
import ./family
import ./grove_view { GroveView }
import ./method { Method }
import ./need { Question, Verdict }
import ./plan { Grove }
import ./prices { Prices }
import ./tree_list { TreeList }
import ./trees { Trees }
import ./warning_view { ExamplePrices }

// Rebuilding the list of trees would get round its claims about keep marks.
claim never uses Trees.of except [example_plot]

// Nor is advice ever worked out from figures that aren't the trees' own.
claim never uses Grove.of except [Grove.survey]
claim never uses Grove.survey except [Survey.of]

const config = site.Config { base: "./" }

table Say | text: Literal? {
  title   | `Which Teak to Cut`
  tagline | `Raise the money, and keep the trees with the most growing left to do.`
  steps   | `Steps`
  trees   | `Trees`
  prices  | `Prices`
  advice  | `Advice`
}

Say is translated

type Step = trees | prices | advice

table step_name(step: Step) -> Text {
  :trees  => say(:trees)
  :prices => say(:prices)
  :advice => say(:advice)
}

view Page() {
  var step = if family.trees.is_empty() { Step.trees } else { Step.advice }

  // The button that was pressed goes away, so the focus needs somewhere to land.
  action show_prices(buyer_id: Int) {
    restart if running

    buyer_tabs.show(buyer_id)
    @step = :prices
    await next_draw()
    Window.focus_match(".prices .grade input", 0)
  }

  <main class="page">
    <Masthead/>
    <ExampleTrees on.clear={@step = :trees}/>
    <section class="hero">
      <div class="hero-words">
        <Question/>
        <Verdict/>
      </div>
      <GroveView/>
    </section>
    <tabs.Tabs
      id="steps"
      class="steps screen-only"
      aria-label={say(:steps)}
      items={Step.all}
      selected={@step}
      on.select={@step = value}
    >
      view label(each_step) { {step_name(each_step)} }
    </tabs.Tabs>
    <tabs.Panel id="steps">
      // The short answer above is advice too, and it's there on every step.
      <ExamplePrices has_button={@step != :prices} on.enter={show_prices(value)}/>
      match @step {
        :trees => <TreeList/>
        :prices => <Prices/>
        :advice => <Advice/>
      }
    </tabs.Panel>
    <Method/>
    <Editor/>
    <dialog.ConfirmDialog/>
    <toasts.ToastList/>
  </main>
}

view Masthead() {
  <header class="masthead">
    <Icon name={icons.tree_deciduous}/>
    <hgroup>
      <h1>{say(:title)}</h1>
      <p>{say(:tagline)}</p>
    </hgroup>
    <OtherLanguage/>
  </header>
}

// A plain file host goes by the file's name, and `stet run` by the query.
view OtherLanguage() {
  <nav class="end screen-only">
    if locale.language() == "id" {
      <a href="index.html?lang=en" lang="en">"English"</a>
    } else {
      <a href="index.id.html?lang=id" lang="id">"Bahasa Indonesia"</a>
    }
  </nav>
}
