"""Reads a printed table as counter staff would. It shares no code with the program."""
import decimal
import re
from fractions import Fraction

ROUNDINGS = {
    " down": decimal.ROUND_FLOOR, " up": decimal.ROUND_CEILING,
    " toward zero": decimal.ROUND_DOWN, " away from zero": decimal.ROUND_UP,
    " with halves up": decimal.ROUND_HALF_UP, " with halves down": decimal.ROUND_HALF_DOWN,
    " with halves to even": decimal.ROUND_HALF_EVEN,
}
CLAUSES = {
    "plus ": lambda a, b: a + b, "less ": lambda a, b: a - b, "times ": lambda a, b: a * b,
    "divided by ": lambda a, b: a / b, "left over from lots of ": lambda a, b: a % b,
    "at most ": min, "at least ": max,
}


def read_table(text):
    """Returns each row as a dict from its columns' titles, and the notes."""
    _, grid, notes = text.split("\n\n")
    titles, rule, *lines = grid.split("\n")
    columns = [slice(*found.span()) for found in re.finditer("-+", rule)]
    rows = []
    for line in lines:
        if line[columns[0]].strip():
            rows.append({titles[column].strip(): "" for column in columns})
        for title, column in zip(rows[-1], columns):
            rows[-1][title] = f"{rows[-1][title]} {line[column].strip()}".strip()
    return rows, notes.replace("\n", " ")


def allows(cell, label):
    if cell.startswith("any"):
        return label not in cell.removeprefix("any but ").split(", ")
    for part in cell.split(", "):
        low, _, high = part.partition(" to ")
        if part == label or high and Fraction(low) <= Fraction(label) <= Fraction(high):
            return True
    return False


def bands(cell):
    """Returns the lowest and highest total of each band in a cell, or None where it has no limit."""
    if cell == "any":
        return [(None, None)]
    found = []
    for part in cell.split(", "):
        if part.startswith("up to "):
            found.append((None, part.removeprefix("up to ")))
        elif part.endswith(" or more"):
            found.append((part.removesuffix(" or more"), None))
        else:
            low, _, high = part.partition(" to ")
            found.append((low, high or low))
    return found


def is_in_band(total, low, high):
    return (low is None or Fraction(low) <= total) and (high is None or total <= Fraction(high))


def total_of(title, order):
    first, second = title.split(" × ")
    return Fraction(order[first]) * Fraction(order[second])


def allows_inputs(row, order):
    return all(allows(row.get(name, "any"), order[name]) for name in order)


def is_for(row, order):
    return allows_inputs(row, order) and all(
        any(is_in_band(total_of(title, order), *band) for band in bands(cell))
        for title, cell in row.items() if " × " in title)


def rounded(amount, mode, step=1):
    steps = Fraction(amount) / step
    near = decimal.Context(prec=200).divide(steps.numerator, steps.denominator)
    return int(near.to_integral_value(mode)) * step


def split_clauses(words):
    clauses = []
    for piece in words.split(", "):
        if clauses and clauses[-1].count("(") > clauses[-1].count(")"):
            clauses[-1] += ", " + piece
        else:
            clauses.append(piece)
    return clauses


def plain_step(notes):
    """Returns what a rounding goes to unless its row says. To staff, a cent is two decimal places."""
    found = re.search(r"Rounding is to (.*?) unless a row says otherwise", notes)
    return found and {"the cent": Fraction("0.01"), "a whole number": 1}[found[1]]


def key_in(amount, verb, words, order, that):
    """Presses each key in turn, so × and / apply to all that came before them."""
    keys = [verb, *re.split("( × |/)", words)]
    for key, word in zip(keys[::2], keys[1::2]):
        if share := re.fullmatch(r"([\d.]+)%( of that)?", word):
            number = that * Fraction(share[1]) / 100
        else:
            number = that if word == "that" else order[word] if word in order else Fraction(word)
        amount = CLAUSES[{" × ": "times ", "/": "divided by "}.get(key, key)](amount, number)
    return amount


def work_out(words, order, usual, plain, that=None):
    *subtotals, words = words.split("; ")
    for name, definition in (sentence.split(" = ") for sentence in subtotals):
        order = {**order, name: work_out(definition, order, usual, plain)}

    first, *clauses = split_clauses(words)
    amount = key_in(Fraction(1), "times ", first, order, that)
    for clause in clauses:
        if found := re.fullmatch(r"rounded(.*?)(?: to a multiple of (.*)| to a (whole) number)?", clause):
            step = Fraction(1 if found[3] else found[2] or plain)
            amount = Fraction(rounded(amount, ROUNDINGS[found[1] or usual], step))
        else:
            verb = next(verb for verb in CLAUSES if clause.startswith(verb))
            operand = clause.removeprefix(verb)
            if operand.startswith("("):
                amount = CLAUSES[verb](amount, work_out(operand[1:-1], order, usual, plain, amount))
            else:
                amount = key_in(amount, verb, operand, order, amount)
    return amount


def rows_named(cause, notes):
    return (re.search(rf"{cause} in rows? ([\d, ]+),", notes) or [None, ""])[1].split(", ")
