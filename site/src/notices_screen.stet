// A member's notices.
import icons { Icon }
import locale
import ../../share/plate { code }
import ../../src/notices { Notice }
import ./layout { Shell }

view NoticesScreen() at "/notices" in Shell {
  live notices = await Server.notices.mine()

  <title>"Notices"</title>
  <header>
    <h1>"Notices"</h1>
    if @notices.first_where(notice => not notice.is_read) is some(newest) {
      <button on.click={await Server.notices.mark_read(newest.id)}>"Mark all as read"</button>
    }
  </header>
  if @notices.is_empty() {
    <p class="empty">"When something happens to one of your plates, you'll hear of it here."</p>
  }
  <ul class="notices">
    for notice in @notices { <NoticeSlip notice={notice}/> }
  </ul>
}

view NoticeSlip(notice: Notice) {
  live is_urgent = notice.topic is :hold | :condemned

  <li class="card notice" class.unread={not notice.is_read} class.urgent={@is_urgent}>
    if @is_urgent {
      <Icon name={icons.triangle_alert}/>
    } else {
      <Icon name={icons.mail}/>
    }
    <div>
      <h2>
        {notice.topic.title}
        if not notice.is_read { " " <span class="badge primary">"New"</span> }
      </h2>
      <p class="prose">{notice.text}</p>
      <small class="muted">
        "{locale.date_time(notice.at)} · "
        <a href="/plates/{notice.plate}">"Record of {code(notice.plate)}"</a>
      </small>
    </div>
  </li>
}
