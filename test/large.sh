#!/bin/sh
# Runs years of mail through the built program, and then single emails of an unreasonable size.
set -eu
export TZ=UTC

expect_line() {
  grep -qxF -- "$1" out || { echo "expected '$1', but got: $(head -n 5 out)"; exit 1; }
}

# Each parcel's events come newest first, and one comes twice. Every tenth is never delivered.
awk 'BEGIN {
  split("Delivered,Out for delivery,In transit,In transit,Picked up", status, ",")
  split("5,4,3,3,2", day, ",")
  for (step = 1; step <= 5; step++) for (parcel = 0; parcel < 20000; parcel++) {
    if (step == 1 && parcel % 10 == 0) continue
    print "From a@post.example Wed Jan  6 09:00:00 2027\nContent-Type: text/html\n"
    printf "<p>Parcel %d<p>%s on January %d at 9:00 am\n", 10000000 + parcel, status[step], day[step]
    for (line = 0; line < 10; line++) print "<p>Thank you for shipping with us. Please do not reply.</p>"
    print ""
  }
}' > mailbox
"$PROGRAM" mailbox --now 2027-02-01 > out
expect_line '20,000 parcels in 98,000 emails, as of 2027-02-01 00:00'
expect_line 'Stuck (2,000)'
expect_line 'Delivered (18,000)'
expect_line "Doesn't make sense (0)"

# The shop has shipped those parcels and 30,000 more, and closed every twentieth.
awk 'BEGIN {
  print "order,tracking,shipped,closed"
  for (parcel = 0; parcel < 50000; parcel++) {
    printf "%d,%d,2027-01-01,%s\n", parcel, 10000000 + parcel, parcel % 20 ? "" : "2027-01-10"
  }
}' > orders
"$PROGRAM" mailbox --now 2027-02-01 --shipments orders > out
expect_line '50,000 parcels in 98,000 emails, 2,500 closed, as of 2027-02-01 00:00'
expect_line 'Stuck (29,500)'
expect_line 'Delivered (18,000)'

# All the mail was sent at one time, which was after the shipping.
"$PROGRAM" mailbox --now 2027-02-01 --shipments orders --since 2027-01-06T09:00 > out
expect_line '50,000 parcels in 98,000 emails, 2,500 closed, as of 2027-02-01 00:00'
expect_line 'Stuck (29,500)'
expect_line 'Delivered (18,000)'
"$PROGRAM" mailbox --now 2027-02-01 --since 2027-01-06T09:01 > out
expect_line '20,000 parcels in 98,000 emails, 18,000 quiet, as of 2027-02-01 00:00'
expect_line 'Stuck (2,000)'

# One report has them all in groups, and as many that the file lacks.
awk 'BEGIN {
  print "From a@post.example Mon Jan 11 09:00:00 2027\n"
  for (parcel = 0; parcel < 50000; parcel++) {
    printf "Order %d  100%d %04d  Delivered\n", parcel, parcel / 10000, parcel % 10000
    printf "Order %d  200%d %04d  In transit\n", parcel, parcel / 10000, parcel % 10000
  }
}' | "$PROGRAM" - --now 2027-02-01 --shipments orders > out
expect_line 'Delivered (50,000)'
expect_line "Doesn't make sense (50,000)"

# One order has every parcel, and then one parcel has every order.
sed '2,$s/^[0-9]*/7/' orders > one_order
"$PROGRAM" - --now 2027-02-01 --shipments one_order --order 7 < /dev/null > out
expect_line '10049999: no news (order 7)'
sed 's/,100[0-9]*,/,11111111,/' orders > one_parcel
"$PROGRAM" - --now 2027-02-01 --shipments one_parcel --order 49999 < /dev/null > out
echo "11111111: no news (order $(seq -s ', ' 0 49999))" | cmp - out

# Writes one email that has a first line, and then 50,000 numbered copies of a pattern. It may have
# a subject too.
read_huge_email() {
  awk -v first="$1" -v pattern="$2" -v subject="${3-}" 'BEGIN {
    print "From a@post.example Wed Jan  6 09:00:00 2027\nSubject: " subject "\n\n" first
    for (count = 0; count < 50000; count++) printf pattern, 10000000 + count
  }' | "$PROGRAM" - --now 2027-02-01 > out
}

read_huge_email '' 'Parcel %d was delivered\n'
expect_line 'Delivered (50,000)'
read_huge_email '' 'parcel %d was delivered and '
expect_line 'Delivered (50,000)'
read_huge_email 'Delivered:' 'Parcel %d\n'
expect_line 'Delivered (50,000)'
read_huge_email 'Parcel 11111111' 'Jan 5 10:00\nIn transit\nRef %d\n'
expect_line 'Stuck (1)'
read_huge_email 'We aim to have parcel 11111111' 'delivered with ref %d and '
expect_line 'Delivered (0)'
read_huge_email '' 'parcel %d was delivered at 8:00 am to the original sender and '
expect_line 'Returned (50,000)'
read_huge_email 'Parcel 11111111 in transit' 'Order 77%d Delivered\n'
expect_line "Doesn't make sense (50,000)"
read_huge_email 'On the road' 'Parcel %d\nDelivered\n'
expect_line 'Delivered (50,000)'
read_huge_email '' 'Delivered\nParcel %d\n'
expect_line "Doesn't make sense (50,000)"
read_huge_email '' 'parcel %d was not delivered and ' 'Delivered'
expect_line "Doesn't make sense (50,000)"
read_huge_email '' 'Accepted | In transit | Delivered\nRef %d\nLast updated: Jan 2\n' 'Parcel 11111111 delayed'
expect_line '  11111111  delayed  last moved 2027-01-06 09:00 (25 days)'
read_huge_email '' 'parcel %d was meant to have been delivered on Jan 5 and ' 'Delivered'
expect_line "Doesn't make sense (50,000)"
read_huge_email '' 'We delivered parcel %d today to our depot\n' 'Delivered'
expect_line "Doesn't make sense (50,000)"
read_huge_email '' 'we delivered parcel %d on Jan 5 back to you and '
expect_line 'Returned (50,000)'
read_huge_email '' 'Ref %d is undeliverable\n' 'Parcel 11111111 delayed'
expect_line '  11111111  delayed  last moved 2027-01-06 09:00 (25 days)'
read_huge_email 'Parcel 11111111 is in transit.' 'Ref %d last scan: Leeds, Jan 2 10:00\n'
expect_line '  11111111  in transit  last moved 2027-01-02 10:00 (29 days)'
