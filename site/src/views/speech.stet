// Something that the client on show says, beside their portrait.
import ../game
import ./figures { Portrait }

pub view Speech(words: Str) {
  <figure class="speech">
    <Portrait sides={game.client.sides()}/>
    <blockquote>"“{words}”"</blockquote>
    <figcaption>{game.client.title()}</figcaption>
  </figure>
}
