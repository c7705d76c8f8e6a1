from audit import log

shelves = {}


def reserve(sku, qty):
    # Never promise a larger quantity than is on the shelf.
    if qty > shelves[sku]:
        raise ValueError(f"Only {shelves[sku]} left of {sku}")
    shelves[sku] -= qty
    log("reserve", sku)
