// A slice's numbers of pieces and holes, beside the numbers that are wanted.
import icons { Icon }
import ../rules/slice { Counts }

pub view Tally(counts: Counts, wanted: Counts, children: view()) {
  <dl class="tally">
    <Count name="Pieces" count={counts.pieces} wanted={wanted.pieces}/>
    <Count name="Holes" count={counts.holes} wanted={wanted.holes}/>
    children()
  </dl>
}

view Count(name: Str, count: Int, wanted: Int) {
  <div class.matched={count == wanted}>
    <dt>
      {name} <Icon name={if count == wanted { icons.check } else { icons.x }}/>
    </dt>
    <dd>"{count} " <small>"need {wanted}"</small></dd>
  </div>
}
