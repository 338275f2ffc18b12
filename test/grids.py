# The grids that several scripts share. A grid is a list of rows, with None for an unsurveyed cell.

SIDE = 2048  # the largest that's allowed

# A question's depth and endpoints, which are on either side of a lock's wall, and its route.
THROUGH_LOCK = "50 200,1000 1800,1000"
STRAIGHT_ROUTE = "OPEN " + " ".join(f"{x},1000" for x in range(200, 1801))


def filled_by(depth_at, side=SIDE):
    return [[depth_at(x, y) for x in range(side)] for y in range(side)]


def save(path, rows):
    with open(path, "w") as file:
        for row in rows:
            print(" ".join("?" if depth is None else str(depth) for depth in row), file=file)


def is_lock_wall(x, y):
    """Column 1000 is a wall, with a passage of 201 cells."""
    return x == 1000 and not 900 <= y <= 1100


def flat_lock():
    """The overview fills in every square but the wall's."""
    return filled_by(lambda x, y: 20 if is_lock_wall(x, y) else 100)


def rippled_lock():
    """No square is flat, so every cell has to be sent."""
    return filled_by(lambda x, y: 20 if is_lock_wall(x, y) else 100 + (x + y) % 2)
