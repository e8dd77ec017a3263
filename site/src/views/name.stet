// A name that the head has typed. Whichever way it runs, the text beside it stays in order.
import ../rules/names { contained }

pub view Name(text: Str) {
  <bdi>{contained(text)}</bdi>
}
