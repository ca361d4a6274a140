// The top of a sheet on the music stand. A sheet opens here, even if its focus is on a button
// that's too far down for a small window to show both.
pub view Heading(children: view()) {
  <hgroup id="heading" on.mount={Window.scroll_into_view("heading")}>children()</hgroup>
}
