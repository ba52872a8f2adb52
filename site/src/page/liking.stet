// How a goat's liking for a food is shown, in the herd book and at the market.
import ../rules/taste { Taste }

// It's blank for a food that she knows nothing of. With `is_terse`, "curious" is just a "?".
pub view Liking(taste: Taste, is_terse: Bool = false) {
  tone: Literal = if taste.is_liked() { "success" } else { "danger" }

  match taste {
    :tried(amount) => <span class="badge {tone}">"{amount}"</span>
    :seen(_) if is_terse => <span class="badge seen" role="img" aria-label="curious">"?"</span>
    :seen(_) => <span class="muted">"curious"</span>
    :unknown => {}
  }
}
