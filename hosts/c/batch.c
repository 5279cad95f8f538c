// An invoicing batch job. It reads an invoice from each line of its input, and prints it:
//
//     sale|credit DISTRICT YYYY-MM-DD [PRODUCT QUANTITY CENTS net|gross [less CENTS]]...
//     returns DISTRICT YYYY-MM-DD [PRODUCT QUANTITY CENTS net|gross [less CENTS]]... [/ [LINE COUNT]...]...
//
// `less` takes a discount off the whole of the line that it follows.
//
// `credit` prints the full credit note for that sale. `returns` prints the sale, a credit note for
// each return that follows a slash, and what still stands. Its lines are numbered from 0. A bad
// invoice or return is reported and skipped, and the exit status is then 1.
//
// The input doesn't say what was paid, so `credit` and `returns` work the sale out again from the
// current tables. If those have been corrected since the sale, they can refund more or less than was
// paid, with no warning. If you copy this job, keep each sale's assessment instead, and credit that.
//
// Every line has to end with a newline. A last line that doesn't is reported as cut short, unless it's
// only blanks. A cut exactly between lines can't be noticed.
#include <errno.h>
#include <inttypes.h>
#include <stdio.h>
#include <stdlib.h>
#include <string.h>
#include "districts.h"

static size_t line_number;

static bool refuse(const char *why, size_t size) {
  fprintf(stderr, "line %zu: %.*s\n", line_number, (int)size, why);
  return false;
}

static salestax_Text text(const char *word) { return (salestax_Text){word, strlen(word), 0}; }

static const char blanks[] = " \t\r\n";

// Returns "" once the line has run out.
static const char *next_word(void) {
  const char *word = strtok(NULL, blanks);
  return word ? word : "";
}

static bool read_number(const char *word, int64_t *number) {
  char *end;
  errno = 0;
  *number = strtoll(word, &end, 10);
  return end != word && *end == 0 && errno == 0;
}

static bool read_date(salestax_Date *date) {
  char extra;
  return sscanf(next_word(), "%4" SCNd64 "-%2" SCNd64 "-%2" SCNd64 "%c",
                &date->year, &date->month, &date->day, &extra) == 3;
}

// A sale's returns, one after another. Each has the entries up to its end.
typedef struct { salestax_Return *entries; size_t *ends, count; } Returns;

static bool is_slash(const char *word) { return strcmp(word, "/") == 0; }

// Reads what follows the first slash.
static bool read_returns(Returns *returns) {
  for (size_t size = 0;;) {
    const char *word = next_word();
    if (!*word || is_slash(word)) {
      returns->ends[returns->count++] = size;
      if (!*word) return true;
    } else {
      salestax_Return entry;
      if (!read_number(word, &entry.line) || !read_number(next_word(), &entry.count)) return false;
      returns->entries[size++] = entry;
    }
  }
}

// The invoice borrows the input's words, and needs room in its list for them all. So do its returns,
// which are NULL if it can't have any.
static bool read_invoice(salestax_Invoice *invoice, Returns *returns) {
  invoice->district = text(next_word());
  if (!read_date(&invoice->sale_date)) return false;
  for (const char *word = next_word(); *word;) {
    if (returns && is_slash(word)) return read_returns(returns);
    salestax_Line line = {.product = text(word)};
    if (!read_number(next_word(), &line.quantity) || !read_number(next_word(), &line.unit_price)) return false;
    const char *basis = next_word();
    if (strcmp(basis, "net") == 0) line.price_is = salestax_Basis_net;
    else if (strcmp(basis, "gross") == 0) line.price_is = salestax_Basis_gross;
    else return false;
    word = next_word();
    if (strcmp(word, "less") == 0) {
      if (!read_number(next_word(), &line.discount)) return false;
      word = next_word();
    }
    invoice->lines.data[invoice->lines.size++] = line;
  }
  return true;
}

static void print_cents(int64_t cents) {
  char digits[32];
  snprintf(digits, sizeof digits, "%s%lld.%02lld", cents < 0 ? "-" : "", llabs(cents) / 100, llabs(cents) % 100);
  printf(" %9s", digits);
}

static void print_row(const char *title, const salestax_Amounts *amounts) {
  printf("  %-8s", title);
  print_cents(amounts->net);
  for (size_t a = 0; a < amounts->taxes.size; a++) print_cents(amounts->taxes.data[a]);
  print_cents(amounts->gross);
  putchar('\n');
}

static void print(const char *title, const salestax_Invoice *invoice, const salestax_Assessment *owed) {
  salestax_Date date = invoice->sale_date;
  printf("%s in %s on %04" PRId64 "-%02" PRId64 "-%02" PRId64 "\n",
         title, invoice->district.data, date.year, date.month, date.day);
  printf("  %-8s %9s", "", "net");
  for (size_t a = 0; a < owed->authorities.size; a++) {
    printf(" %9.*s", (int)owed->authorities.data[a].size, owed->authorities.data[a].data);
  }
  printf(" %9s\n", "gross");
  for (size_t i = 0; i < owed->lines.size; i++) print_row(invoice->lines.data[i].product.data, &owed->lines.data[i]);
  print_row("total", &owed->total);
}

// Prints a sale's full credit note, or reports why it was refused.
static bool print_credit(const salestax_Invoice *invoice, const salestax_Assessment *sale) {
  salestax_AssessmentOrBadAssessment credit = salestax_credit_note(sale);
  if (credit.kind == salestax_AssessmentOrBadAssessment_failed) {
    salestax_Text why = salestax_BadAssessment_message(&credit.failed);
    refuse(why.data, why.size);
    salestax_drop_Text(&why);
    return false;
  }

  print("Credit for a sale", invoice, &credit.ok);
  salestax_drop_Assessment(&credit.ok);
  return true;
}

// Prints a note or what still stands, or reports why it was refused. Then frees it.
static bool print_part(const char *title, const salestax_Invoice *invoice, salestax_AssessmentOrBadReturn part) {
  if (part.kind == salestax_AssessmentOrBadReturn_failed) {
    salestax_Text why = salestax_BadReturn_message(&part.failed);
    fprintf(stderr, "line %zu: %s: %.*s\n", line_number, title, (int)why.size, why.data);
    salestax_drop_Text(&why);
    return false;
  }

  char heading[64];
  snprintf(heading, sizeof heading, "%s of the sale", title);
  print(heading, invoice, &part.ok);
  salestax_drop_Assessment(&part.ok);
  return true;
}

// The invoice and its assessment have been through the library, so these calls can't abort.
static bool print_returns(const salestax_Invoice *invoice, const salestax_Assessment *sale, const Returns *returns) {
  // It keeps one running count for each line, so a note takes no longer after many others.
  salestax_Return *so_far = calloc(invoice->lines.size + 1, sizeof *so_far);
  if (!so_far) return refuse(strerror(errno), strlen(strerror(errno)));
  for (size_t i = 0; i < invoice->lines.size; i++) so_far[i].line = (int64_t)i;
  salestax_ReturnSlice earlier = {so_far, invoice->lines.size};

  bool ok = true;
  for (size_t n = 0, start = 0; n < returns->count; start = returns->ends[n++]) {
    salestax_ReturnSlice now = {returns->entries + start, returns->ends[n] - start};
    char title[32];
    snprintf(title, sizeof title, "Return %zu", n + 1);
    if (print_part(title, invoice, salestax_partial_credit_note(invoice, sale, earlier, now))) {
      for (size_t i = 0; i < now.size; i++) so_far[now.data[i].line].count += now.data[i].count;
    } else {
      ok = false;
    }
  }

  ok &= print_part("What still stands", invoice, salestax_still_standing(invoice, sale, earlier));
  free(so_far);
  return ok;
}

static bool issue(const salestax_Rulebook *rules, const salestax_Invoice *invoice, bool is_credit, const Returns *returns) {
  // The plain salestax_assess would abort the whole batch at a date such as February 30.
  salestax_AssessmentOrBadInvoice sale;
  if (salestax_try_assess(NULL, rules, invoice, &sale) != salestax_RETURNED) {
    return refuse(salestax_stopped(), strlen(salestax_stopped()));
  }

  if (sale.kind == salestax_AssessmentOrBadInvoice_failed) {
    salestax_Text why = salestax_BadInvoice_message(&sale.failed);
    refuse(why.data, why.size);
    salestax_drop_Text(&why);
    salestax_drop_BadInvoice(&sale.failed);
    return false;
  }

  bool ok;
  if (is_credit) {
    ok = print_credit(invoice, &sale.ok);
  } else {
    print("Sale", invoice, &sale.ok);
    ok = !returns || print_returns(invoice, &sale.ok, returns);
  }

  salestax_drop_Assessment(&sale.ok);
  return ok;
}

static bool handle_returns(const salestax_Rulebook *rules, salestax_Invoice *invoice, size_t size) {
  static const char usage[] =
    "expected returns DISTRICT YYYY-MM-DD [PRODUCT QUANTITY CENTS net|gross [less CENTS]]... [/ [LINE COUNT]...]...";

  // An entry takes at least 4 bytes, as in " 0 1", and a return at least 2.
  Returns returns = {calloc(size / 4 + 1, sizeof *returns.entries), calloc(size / 2 + 1, sizeof *returns.ends), 0};
  bool is_issued;
  if (!returns.entries || !returns.ends) is_issued = refuse(strerror(errno), strlen(strerror(errno)));
  else if (!read_invoice(invoice, &returns)) is_issued = refuse(usage, strlen(usage));
  else is_issued = issue(rules, invoice, false, &returns);
  free(returns.entries);
  free(returns.ends);
  return is_issued;
}

static bool handle(const salestax_Rulebook *rules, char *input, size_t size) {
  static const char usage[] =
    "expected sale|credit|returns DISTRICT YYYY-MM-DD [PRODUCT QUANTITY CENTS net|gross [less CENTS]]...";
  static const char cut_short[] = "cut short, with no newline at its end";
  if (strspn(input, blanks) == size) return true;
  if (input[size - 1] != '\n') return refuse(cut_short, strlen(cut_short));
  if (strlen(input) != size) return refuse(usage, strlen(usage));
  const char *kind = strtok(input, blanks);

  // Each of an invoice's lines takes at least 10 bytes, as in " p 1 1 net".
  salestax_Invoice invoice = {.lines = {.data = calloc(size / 10 + 1, sizeof(salestax_Line))}};
  if (!invoice.lines.data) return refuse(strerror(errno), strlen(strerror(errno)));

  bool is_credit = strcmp(kind, "credit") == 0, is_issued;
  if (strcmp(kind, "returns") == 0) {
    is_issued = handle_returns(rules, &invoice, size);
  } else {
    bool is_read = (is_credit || strcmp(kind, "sale") == 0) && read_invoice(&invoice, NULL);
    is_issued = is_read ? issue(rules, &invoice, is_credit, NULL) : refuse(usage, strlen(usage));
  }

  free(invoice.lines.data);
  return is_issued;
}

int main(void) {
  salestax_RulebookOrBadTables rules = salestax_compile(&district_tables);
  if (rules.kind == salestax_RulebookOrBadTables_failed) {
    salestax_Text why = salestax_BadTables_message(&rules.failed);
    fprintf(stderr, "bad tax tables: %.*s\n", (int)why.size, why.data);
    return 1;
  }

  int status = 0;
  char *input = NULL;
  size_t room = 0;
  for (ssize_t size; (size = getline(&input, &room, stdin)) >= 0;) {
    line_number++;
    if (!handle(&rules.ok, input, (size_t)size)) status = 1;
  }

  if (!feof(stdin) || fflush(stdout) != 0 || ferror(stdout)) {
    perror("batch");
    status = 1;
  }

  free(input);
  salestax_drop_Rulebook(&rules.ok);
  return status;
}
