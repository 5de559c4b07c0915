// A member's box.
import ../../src/account
import ./layout { Shell }

view BoxScreen() at "/" in Shell {
  live me = await Server.account.me()

  <title>"My box"</title>
  <NoBox has_share={@me.has_share}/>
}

view NoBox(has_share: Bool) {
  <div class="empty">
    if has_share {
      <h1>"Nothing has been picked yet"</h1>
      <p>"Your box will be here as soon as the farm posts it."</p>
    } else {
      <h1>"You don't have a share yet"</h1>
      <p>"Once a farmer gives you one, you'll find your weekly box here."</p>
    }
  </div>
}
