# Works out polygons by other means than the program's.


def turn(a, b, c):
    return (b[0] - a[0]) * (c[1] - a[1]) - (b[1] - a[1]) * (c[0] - a[0])


def hull(points):
    """Wraps a string around the points, counterclockwise from the lowest of the leftmost."""
    points = set(points)
    corners = [min(points)]
    while len(points) > 1:
        here = best = corners[-1]
        for point in points:
            is_farther = abs(point[0] - here[0]) + abs(point[1] - here[1]) > (
                abs(best[0] - here[0]) + abs(best[1] - here[1])
            )
            side = turn(here, best, point)
            if side < 0 or (side == 0 and is_farther):
                best = point
        if best == corners[0]:
            break
        corners.append(best)
    return corners


def sides(corners):
    return list(zip(corners, corners[1:] + corners[:1]))


def clip(corners, slack):
    """Cuts off the part of a polygon where slack is negative."""
    kept = [corner for corner in corners if slack(corner) >= 0]
    for a, b in sides(corners):
        if slack(a) * slack(b) < 0:
            way = slack(a) / (slack(a) - slack(b))
            kept.append(tuple(p + way * (q - p) for p, q in zip(a, b)))
    return hull(kept) if kept else []


def intersect(area, corners):
    for a, b in sides(corners):
        area = clip(area, lambda point: turn(a, b, point))

    # The sides alone don't close off a segment or a point.
    for at, shares in enumerate(zip(*corners)):
        area = clip(area, lambda point: point[at] - min(shares))
        area = clip(area, lambda point: max(shares) - point[at])
    return area
