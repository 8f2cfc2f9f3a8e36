// Why a request was refused. The client gets "ERR", the case's name and its message.
pub table Rejection | message: Str {
  unknown           | "there's no such command"
  denied            | "log in once, on the first line, with a valid token"
  args              | "the command has too many or too few words"
  bad_name          | "a name is 1 to 128 printable ASCII characters"
  bad_time          | "a time looks like 2027-01-08T09:30:00Z"
  bad_visitor       | "a visitor is a whole number from 0 to 18446744073709551615"
  bad_amount        | "an amount is a whole number of cents from 1 to 1000000000000"
  bad_setting       | "a setting is unknown, given twice or out of range, or the window is missing"
  no_book           | "no book is open, or there's no such book (a new one needs a window)"
  conflict          | "that name is already in use, with other details"
  future            | "the event is dated ahead of the server's clock"
  late              | "the event is too far behind the book's newest one"
  no_sale           | "there's no such order, or its retention period is over"
  early             | "the refund is dated before its purchase"
  expired           | "the refund is dated after the retention period"
  over              | "the refund is for more than is left of the sale"
  many_books        | "the client has too many books"
  many_campaigns    | "the book has too many campaigns"
  many_clicks       | "the visitor has too many recent clicks"
  many_refunds      | "the sale has too many partial refunds"
  full              | "the client's books hold too much, so make room and send the rest again"
  total_too_large   | "the book's sales would pass 9223372036854775807 cents"
  too_long          | "the line is too long"
  busy              | "the server has too many connections"
  down              | "the server can't save, so connect later and send the rest again"
}
