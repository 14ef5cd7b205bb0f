From tracking@ups.example Mon Dec 28 18:00:05 2026
From: UPS <tracking@ups.example>
Date: Mon, 28 Dec 2026 18:00:00 +0000
Subject: UPS Update: Your package is on its way

Tracking Number: 1Z999AA10123456784
It will be delivered by Thursday.

From auto-reply@usps.example Mon Jan  4 09:30:05 2027
From: USPS <auto-reply@usps.example>
Date: Mon, 4 Jan 2027 09:30:00 +0000
Subject: USPS Tracking 9400100000000000000006

USPS is now in possession of your item.

From auto-reply@usps.example Tue Jan  5 14:15:05 2027
From: USPS <auto-reply@usps.example>
Date: Tue, 5 Jan 2027 14:15:00 +0000
Subject: USPS Tracking 9400100000000000000006

Your item was delivered in or at the mailbox.

From auto-reply@usps.example Tue Jan  5 20:00:05 2027
From: USPS <auto-reply@usps.example>
Date: Tue, 5 Jan 2027 08:10:00 +0000
Subject: USPS Tracking 9400100000000000000006

Your item is out for delivery.

From auto-reply@usps.example Wed Jan  6 03:00:05 2027
From: USPS <auto-reply@usps.example>
Date: Wed, 6 Jan 2027 03:00:00 +0000
Subject: USPS Tracking 9400100000000000000006

Your item is in transit to the next facility.

From updates@fedex.example Wed Jan  6 07:45:05 2027
From: FedEx <updates@fedex.example>
Date: Wed, 6 Jan 2027 07:45:00 +0000
Subject: FedEx Shipment 774912345678
Content-Type: text/html; charset=utf-8

<h1>On FedEx vehicle for&nbsp;delivery</h1>
<table><tr><td>Tracking number</td><td>7749 1234 5678</td></tr></table>

From news@fedex.example Wed Jan  6 10:00:05 2027
From: FedEx <news@fedex.example>
Date: Wed, 6 Jan 2027 10:00:00 +0000
Subject: Our rates for 2027

Get your parcels delivered for less.
