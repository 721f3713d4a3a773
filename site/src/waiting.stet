// The trees that are close to a better size grade.
import messages
import ./appraisal { Appraisal, Upgrade, close_years }
import ./family
import ./numbers { rupiah }

table Say             | text: Literal? {
  title               | `Worth waiting for`
  summary(years: Int) | `These reach a better size grade within {years} years.`
  nothing(years: Int) | `None of the trees that you could still sell reaches a better size grade within {years} years.`
  reaches(grade: Text, years: Int, girth: Int, more: Int) | `Reaches grade {grade} in about {years, plural, one {a year} other {# years}}, at {girth} cm round. That's {more} cm more.`
  now                 | `Now`
  then(years: Int)    | `In {years, plural, one {a year} other {# years}}`
  for_that_year       | `The gain and the later amount are for that year, not for that girth.`
}

Say is translated

pub fn describe_upgrade(found: Appraisal, upgrade: Upgrade) -> Text {
  more = upgrade.girth - found.tree.girth
  say(:reaches(family.grade_name(upgrade.rank), upgrade.years, upgrade.girth, more))
}

pub view Waiting() {
  <section class="waiting part">
    <hgroup>
      <h2>{say(:title)}</h2>
      <p>
        if family.plan.wait.is_empty() {
          {say(:nothing(close_years))}
        } else {
          {say(:summary(close_years))}
        }
      </p>
    </hgroup>
    for found in family.plan.wait key found.tree.id {
      upgrade = found.upgrade else continue
      <WaitingTree found={found} upgrade={upgrade}/>
    }
  </section>
}

view WaitingTree(found: Appraisal, upgrade: Upgrade) {
  live then = found.worth() + upgrade.gain

  <article class="sheet">
    <header>
      <h3>{found.tree.name}</h3>
      <strong>"+{rupiah(upgrade.gain)}"</strong>
    </header>
    <p>{describe_upgrade(found, upgrade)}</p>
    <dl>
      <dt>{say(:now)}</dt>
      <dd><span class="bar" style.width="{found.worth() * 100 / @then}%"></span></dd>
      <dd>{rupiah(found.worth())}</dd>
      <dt>{say(:then(upgrade.years))}</dt>
      <dd><span class="bar grown"></span></dd>
      <dd>{rupiah(@then)}</dd>
    </dl>
    <small class="muted">{say(:for_that_year)}</small>
  </article>
}
