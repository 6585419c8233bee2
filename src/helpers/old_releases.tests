// Data that earlier builds wrote, which has to go on opening. Pass a disk to `play` as its `files`.
import server/scenarios { TestClient, anonymous, checkpoint }
import /src/account { mailed_code, signed_in }
import /src/reset

// From the last build whose pitches had no publication. The admin pitched two stories to Mara on
// January 4, and two days later sold "Bought" and withdrew "Taken back".
pub const disk_before_publications = embed "disk_before_publications/"

// From the last build that didn't save who sent an invitation, and that let in invisible names and
// Turkish duplicates. It was written on January 8.
// - Dee, an admin, had just invited Eve.
// - Bianet has "İpek Işık", "İPEK IŞIK", a zero-width space and "Mara Lee", in that order.
// - The admin's story has a zero-width space for a subject.
pub const disk_before_senders_and_name_checks = embed "disk_before_senders_and_name_checks/"

// The code in Dee's invitation.
pub const code_for_eve = "f8ad039f7231a9ae95096fde8797950n"

// In a test, no password matches a hash that a real build made.
pub fn recovered_admin() -> TestClient {
  since = checkpoint()
  anonymous().send(Server.reset.send_link("admin@example.com"))
  anonymous().send(Server.reset.set_password(mailed_code("admin", since), "a-password"))
  signed_in("admin")
}
