// The notices that come up over the page.
import widgets/toasts
import ./news { Story }

pub fn tell(story: Story) {
  toasts.show(story.text, kind: if story.is_bad { :warning } else { :success })
}

// Unlike news, it stays until it's dismissed or withdrawn.
pub action report(trouble: Text) {
  restart if running

  _ = await toasts.show_with_button(trouble, "OK", kind: :error, duration: 0s)
}

pub fn withdraw_report() { report.stop() }
