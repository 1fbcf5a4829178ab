// Who answers for a resident on one subject.
import ../../share/authority { Chain }
import ./chain_view { ChainView }
import ./subjects { SubjectIcon }

pub view SubjectCard(chain: Chain) {
  <article class="card subject-card" id="subject-{chain.subject.name}">
    <header class="titled">
      <SubjectIcon subject={chain.subject}/>
      <div><h2>{chain.subject.label}</h2><small class="muted">{chain.subject.examples}</small></div>
    </header>
    <ChainView chain={chain}/>
  </article>
}
