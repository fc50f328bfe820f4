#!/usr/bin/env python3
"""Fills the built server with twenty years of a busy chapel, and reads back its heaviest screens."""
import json, os, random, re, subprocess, tempfile, time, urllib.error, urllib.request, uuid

URL, PASSWORD = os.environ["URL"], "a-long-enough-password"
PURPOSES = ["Roof", "Music", "Children", "Mission", "Flowers", "Heating", "Garden", "Youth"]
GIFTS, PAID, UNPAID, OPEN = 1200, 600, 30, 15
INSTALMENTS = 200  # of one more purchase, which has an increase and a refund for every fourth


def new_browser():
    opener = urllib.request.build_opener(urllib.request.HTTPCookieProcessor(), urllib.request.ProxyHandler({}))

    def call(export, **arguments):
        headers = {"content-type": "application/json", "origin": URL, "idempotency-key": str(uuid.uuid4())}
        request = urllib.request.Request(f"{URL}/_calls/{export}", json.dumps(arguments).encode(), headers)
        try:
            return json.loads(opener.open(request, timeout=60).read() or "null")
        except urllib.error.HTTPError as error:
            raise SystemExit(f"{export}: {error.code} {error.read()}")

    return call


def wait_for(log, pattern):
    for _ in range(300):
        if found := re.search(pattern, open(log).read()):
            return found
        time.sleep(0.1)
    raise SystemExit(f"the server never logged {pattern}: {open(log).read()}")


def appoint_officers(log):
    tess, ann = new_browser(), new_browser()
    tess("account/sign_in", email="tess@example.com", password=PASSWORD)
    tess("people/invite", name="Ann", email="ann@example.com")
    ann("reset/set_password", code=wait_for(log, r"/reset#([\w.-]+)")[1], password=PASSWORD)
    ann("account/sign_in", email="ann@example.com", password=PASSWORD)
    for person in tess("people/list"):
        for office in ["trustee", "treasurer"]:
            tess("people/set_office", id=person["id"], office=office, is_held=True)
    return tess, ann


def approve(trustees, id):
    proposal = trustees[0]("purchases/one", id=id)["proposal"]
    for trustee in trustees:
        trustee("votes/cast", seen={"id": id, "proposal": proposal}, choice="in_favour")


def pay(tess, id, amount, is_more_to_come, first_gift=None):
    page = tess("purchases/one", id=id)
    payment = {"amount": amount, "paid_on": page["proposed_on"]}
    shown = tess("bills/preview", id=id, is_more_to_come=is_more_to_come, first_gift=first_gift, **payment)["payable"]["sources"]
    seen = {"id": id, "entries": page["entries"], "first_gift": first_gift, "paid_from": shown}
    tess("bills/pay", seen=seen, payment=payment, is_more_to_come=is_more_to_come)


def refund(tess, id, bill, amount):
    page = tess("purchases/one", id=id)
    shares = tess("refunds/preview", id=id, bill=bill, amount=amount)
    repayment = {"amount": amount, "refunded_on": page["bills"][bill]["payment"]["paid_on"], "reason": "Overcharged."}
    tess("refunds/record", seen={"id": id, "bill": bill, "entries": page["entries"], "shares": shares}, repayment=repayment)


def build_in_stages(tess, ann):
    """Returns what was spent, and what's still set aside."""
    approved, spent = 100 * INSTALMENTS, 0
    id = ann("proposals/propose", proposal={"title": "Re-roof", "purpose": "Roof", "cost": approved}, beneficiaries=[])
    approve([tess, ann], id)
    for number in range(INSTALMENTS):
        pay(tess, id, 100, True)
        spent += 100
        if number % 4 == 0:
            refund(tess, id, number, 30)
            approve([tess, ann], ann("increases/propose", id=id, amount=7, reason="More rot.", beneficiaries=[]))
            approved, spent = approved + 7, spent - 30
    return spent, approved - spent


def drain_music(tess, ann):
    """Spends all that Music could, starting from the gift that the book would use last. Returns how much."""
    most = next(it["available"] for it in tess("purposes/summaries") if it["name"] == "Music")
    id = ann("proposals/propose", proposal={"title": "Organ", "purpose": "Music", "cost": most}, beneficiaries=[])
    approve([tess, ann], id)
    start = time.monotonic()
    offered = tess("bills/gifts_on_offer", id=id)
    pay(tess, id, most, False, first_gift=offered[-1]["id"])
    paid = tess("purchases/one", id=id)["bills"][0]["sources"]
    assert paid[0] == offered[-1], (paid[0], offered[-1])
    print(f"a bill from {len(paid)} gifts, with one chosen: {(time.monotonic() - start) * 1000:.0f} ms")
    return most


def preview_a_late_bill(tess):
    """Much of the money came after its date, so its warning has to try every unpaid purchase."""
    page = tess("purchases/one", id=tess("overview/get")["bills"][0]["id"])
    for name in PURPOSES:
        tess("gift_records/record", gift={"title": "Late", "amount": 50_000, "received_on": page["proposed_on"], "scope": {"only": [name]}})
    start = time.monotonic()
    answer = tess("bills/preview", id=page["id"], amount=1, paid_on="2025-01-01", is_more_to_come=False, first_gift=None)
    assert answer["payable"]["crowded_out"] == [], answer  # None had been approved by then.
    print(f"a late bill's preview: {(time.monotonic() - start) * 1000:.0f} ms")


def fill(tess, ann):
    """Returns what was given, spent and set aside."""
    chance, given, spent, set_aside = random.Random(1), 0, 0, 0
    for name in PURPOSES:
        tess("purposes/add", name=name)
    for number in range(GIFTS):
        allowed = chance.sample(PURPOSES, chance.randrange(4))
        amount = chance.randrange(20, 400)
        given += amount
        tess("gift_records/record", gift={
            "title": f"Gift {number}", "amount": amount, "received_on": f"{2005 + number // 60}-06-01",
            "scope": {"only": allowed} if allowed else "anything",
        })
    for number in range(PAID + UNPAID + OPEN):
        proposal = {"title": f"Purchase {number}", "purpose": chance.choice(PURPOSES), "cost": chance.randrange(20, 500)}
        id = ann("proposals/propose", proposal=proposal, beneficiaries=[])
        if number >= PAID + UNPAID:
            continue
        approve([tess, ann], id)
        if number >= PAID:
            set_aside += proposal["cost"]
            continue
        pay(tess, id, proposal["cost"], False)
        spent += proposal["cost"]
    staged, left = build_in_stages(tess, ann)
    organ = drain_music(tess, ann)
    return {"given": given, "spent": spent + staged + organ, "set_aside": set_aside + left}


def read_back(member, expected):
    overview = member("overview/get")
    assert overview["balance"] == expected, (overview["balance"], expected)
    screens = {
        "overview/get": {}, "purposes/summaries": {}, "gifts/list": {}, "purchases/list": {},
        "purchases/one": {"id": overview["votes"][0]["id"]}, "statement/for_year": {},
    }
    for export, arguments in screens.items():
        start = time.monotonic()
        member(export, **arguments)
        print(f"{export}: {(time.monotonic() - start) * 1000:.0f} ms")


with tempfile.TemporaryDirectory() as folder:
    log = f"{folder}/log"
    settings = {"DATA": f"{folder}/data", "SMTP": "log", "ADMIN_EMAIL": "tess@example.com", "ADMIN_PASSWORD": PASSWORD}
    server = subprocess.Popen([os.environ["PROGRAM"]], env=os.environ | settings, stdout=open(log, "w"), stderr=subprocess.STDOUT)
    try:
        wait_for(log, "listening")
        tess, ann = appoint_officers(log)
        read_back(ann, fill(tess, ann))
        preview_a_late_bill(tess)
    finally:
        server.terminate()
        server.wait()
