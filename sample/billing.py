from audit import log
from stock import reserve

OVER_LIMIT = "Credit limit exceeded for {customer}"


def place_order(customer, lines):
    for line in lines:
        reserve(line.sku, line.qty)
    check_credit(customer, lines)
    log("order", customer)


def check_credit(customer, lines):
    if sum(line.amt for line in lines) > customer.limit:  # The amount before tax.
        raise ValueError(OVER_LIMIT.format(customer=customer.name))


def raise_credit_limit(customer, amt):
    """Raises the credit limit of a customer who has exceeded it."""
    customer.limit += amt
    log("limit", customer)


def load_inv(number):
    """Fetches an invoice."""
    log("load", number)


def mailInvPDF(inv):
    inv.customer.mailbox.append(inv.pdf)
    log("mail", inv)
