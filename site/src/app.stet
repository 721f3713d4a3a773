// An adviser for a smallholder who has to sell some teak.
import icons { Icon }
import messages
import site
import widgets/dialog
import ./advice { Advice }
import ./editor { Editor, add_tree }
import ./grove_view { GroveView }
import ./need { Question, Verdict }

const config = site.Config { base: "./" }

table Say  | text: Literal? {
  title    | `Which Teak to Cut`
  tagline  | `Raise the money, and keep the trees with the most growing left to do.`
  add_tree | `Add a tree`
}

Say is translated

view Page() {
  <main class="page">
    <header class="masthead">
      <Icon name={icons.tree_deciduous}/>
      <hgroup>
        <h1>{say(:title)}</h1>
        <p>{say(:tagline)}</p>
      </hgroup>
    </header>
    <section class="hero">
      <div class="hero-words">
        <Question/>
        <Verdict/>
      </div>
      <GroveView/>
    </section>
    <button class="primary" on.click={add_tree()}><Icon name={icons.plus}/>{say(:add_tree)}</button>
    <Advice/>
    <Editor/>
    <dialog.ConfirmDialog/>
  </main>
}
