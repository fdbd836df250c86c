import server/scenarios
import ../help_desk { with_desk }

test "a password of 4 or 5 bytes is hidden and followed with its braces" with scenarios {
  with_desk(desk => {
    expect desk.new_copies([`Server=db;Pwd={abc};x=1`, `tried {abc}`])
      == [`Server=db;Pwd={[SECRET-1]};x=1`, `tried {abc}`]
    expect desk.new_copies([`Server=db;Pwd={abcde};x=1`, `tried {abcde} abcde`])
      == ["Server=db;Pwd=[SECRET-1];x=1", "tried [SECRET-1] abcde"]
    expect desk.new_copies([`Server=db;Pwd={abcdef};x=1`, `tried {abcdef}`])
      == [`Server=db;Pwd={[SECRET-1]};x=1`, `tried {[SECRET-1]}`]
    expect desk.new_copies([`Server=db;Pwd={ab;cd};x=1`, `tried {ab;cd}`])
      == [`Server=db;Pwd={[SECRET-1]};x=1`, `tried {ab;cd}`]
  })
}
