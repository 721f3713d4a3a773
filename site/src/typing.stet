// What's in a field that's saved as it's typed, and what's saved while its text is refused.

pub helper typing<T: Owned + Copy>(saved: T) {
  // Text that's refused stays in the field, to be mended. Waiting to say so until the field is left
  // would move the page under the click that left it.
  pub var text: Text? = none

  // What was saved when the typing began. Once the field is left, another tab may change it.
  var before: T? = none

  // Returns what to save, where `accepted` is none if the text is refused. Rubbing out 3,200,000
  // passes through 3, and a name through its first letter, which mustn't be what's left in use.
  pub fn enter(typed: Str, accepted: T?) -> T {
    fallback = @before else saved
    @before = fallback
    @text = typed
    accepted else fallback
  }

  pub fn finish(is_refused: Bool = false) {
    @before = none
    if not is_refused { @text = none }
  }
}
