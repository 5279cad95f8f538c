// An invoicing batch job. It reads an invoice from each line of its input, and prints it:
//
//     sale|credit DISTRICT YYYY-MM-DD [PRODUCT QUANTITY CENTS net|gross [less CENTS]]...
//     returns DISTRICT YYYY-MM-DD [PRODUCT QUANTITY CENTS net|gross [less CENTS]]... [/ [LINE COUNT]...]...
//
// `less` takes a discount off the whole of the line that it follows.
//
// `credit` prints the full credit note for that sale. `returns` prints the sale, a credit note for
// each return that follows a slash, and what still stands. Its lines are numbered from 0. A bad
// invoice or return is reported and skipped, and the exit status is then 1.
//
// The input doesn't say what was paid, so `credit` and `returns` work the sale out again from the
// current tables. If those have been corrected since the sale, they can refund more or less than was
// paid, with no warning. If you copy this job, keep each sale's assessment instead, and credit that.
//
// Every line has to end with a newline. A last line that doesn't is reported as cut short, unless it's
// only blanks. A cut exactly between lines can't be noticed.
#include <errno.h>
#include <inttypes.h>
#include <stdio.h>
#include <stdlib.h>
#include <string.h>
#include "districts.h"

typedef enum { kind_sale, kind_credit, kind_returns, kind_unknown } Kind;

// A sale's returns, one after another. Each has the entries up to its end.
typedef struct { salestax_Return *entries; size_t *ends, count; } Returns;

// What a line of the input asks for. It borrows that line's words.
typedef struct { Kind kind; salestax_Invoice invoice; Returns returns; } Request;

// ---- Reporting ----

static const char usage[] =
  "expected sale|credit|returns DISTRICT YYYY-MM-DD [PRODUCT QUANTITY CENTS net|gross [less CENTS]]...";
static const char returns_usage[] =
  "expected returns DISTRICT YYYY-MM-DD [PRODUCT QUANTITY CENTS net|gross [less CENTS]]... [/ [LINE COUNT]...]...";

static size_t line_number;

// Reports what's wrong with the current line, and returns false.
static bool refuse(const char *why) {
  fprintf(stderr, "line %zu: %s\n", line_number, why);
  return false;
}

// Does the same with one of the library's messages, and frees it. `part` names the part of the line
// that was refused, or is "" for all of it.
static bool refuse_with_message(const char *part, salestax_Text why) {
  fprintf(stderr, "line %zu: %s%s%.*s\n", line_number, part, *part ? ": " : "", (int)why.size, why.data);
  salestax_drop_Text(&why);
  return false;
}

// ---- Reading ----

static salestax_Text text(const char *word) { return (salestax_Text){word, strlen(word), 0}; }

static const char blanks[] = " \t\r\n";

// Returns "" once the line has run out.
static const char *next_word(void) {
  const char *word = strtok(NULL, blanks);
  return word ? word : "";
}

static Kind kind_named(const char *word) {
  if (strcmp(word, "sale") == 0) return kind_sale;
  if (strcmp(word, "credit") == 0) return kind_credit;
  if (strcmp(word, "returns") == 0) return kind_returns;
  return kind_unknown;
}

static bool read_number(const char *word, int64_t *number) {
  char *end;
  errno = 0;
  *number = strtoll(word, &end, 10);
  return end != word && *end == 0 && errno == 0;
}

static bool read_date(salestax_Date *date) {
  char extra;
  return sscanf(next_word(), "%4" SCNd64 "-%2" SCNd64 "-%2" SCNd64 "%c",
                &date->year, &date->month, &date->day, &extra) == 3;
}

static bool is_slash(const char *word) { return strcmp(word, "/") == 0; }

// Reads what follows the first slash.
static bool read_returns(Returns *returns) {
  for (size_t size = 0;;) {
    const char *word = next_word();
    if (!*word || is_slash(word)) {
      returns->ends[returns->count++] = size;
      if (!*word) return true;
    } else {
      salestax_Return entry;
      if (!read_number(word, &entry.line) || !read_number(next_word(), &entry.count)) return false;
      returns->entries[size++] = entry;
    }
  }
}

// Reads what follows the kind, into a request that has room for it.
static bool read_request(Request *request) {
  salestax_Invoice *invoice = &request->invoice;
  invoice->district = text(next_word());
  if (!read_date(&invoice->sale_date)) return false;
  for (const char *word = next_word(); *word;) {
    if (request->kind == kind_returns && is_slash(word)) return read_returns(&request->returns);
    salestax_Line line = {.product = text(word)};
    if (!read_number(next_word(), &line.quantity) || !read_number(next_word(), &line.unit_price)) return false;
    const char *basis = next_word();
    if (strcmp(basis, "net") == 0) line.price_is = salestax_Basis_net;
    else if (strcmp(basis, "gross") == 0) line.price_is = salestax_Basis_gross;
    else return false;
    word = next_word();
    if (strcmp(word, "less") == 0) {
      if (!read_number(next_word(), &line.discount)) return false;
      word = next_word();
    }
    invoice->lines.data[invoice->lines.size++] = line;
  }
  return true;
}

// Allocates the request's lists, for all that `size` bytes of input could hold. An invoice's line takes
// at least 10, as in " p 1 1 net". An entry takes at least 4, as in " 0 1", and a return at least 2.
static bool make_room(Request *request, size_t size) {
  request->invoice.lines.data = calloc(size / 10 + 1, sizeof(salestax_Line));
  if (!request->invoice.lines.data) return false;
  if (request->kind != kind_returns) return true;

  request->returns.entries = calloc(size / 4 + 1, sizeof(salestax_Return));
  request->returns.ends = calloc(size / 2 + 1, sizeof(size_t));
  return request->returns.entries && request->returns.ends;
}

static void free_request(Request *request) {
  free(request->invoice.lines.data);
  free(request->returns.entries);
  free(request->returns.ends);
}

// ---- Printing ----

static void print_cents(int64_t cents) {
  char digits[32];
  snprintf(digits, sizeof digits, "%s%lld.%02lld", cents < 0 ? "-" : "", llabs(cents) / 100, llabs(cents) % 100);
  printf(" %9s", digits);
}

static void print_row(const char *title, const salestax_Amounts *amounts) {
  printf("  %-8s", title);
  print_cents(amounts->net);
  for (size_t a = 0; a < amounts->taxes.size; a++) print_cents(amounts->taxes.data[a]);
  print_cents(amounts->gross);
  putchar('\n');
}

static void print(const char *title, const salestax_Invoice *invoice, const salestax_Assessment *owed) {
  salestax_Date date = invoice->sale_date;
  printf("%s in %s on %04" PRId64 "-%02" PRId64 "-%02" PRId64 "\n",
         title, invoice->district.data, date.year, date.month, date.day);
  printf("  %-8s %9s", "", "net");
  for (size_t a = 0; a < owed->authorities.size; a++) {
    printf(" %9.*s", (int)owed->authorities.data[a].size, owed->authorities.data[a].data);
  }
  printf(" %9s\n", "gross");
  for (size_t i = 0; i < owed->lines.size; i++) print_row(invoice->lines.data[i].product.data, &owed->lines.data[i]);
  print_row("total", &owed->total);
}

// ---- Calling the library ----

// Prints a sale's full credit note, or reports why it was refused.
static bool print_credit(const salestax_Invoice *invoice, const salestax_Assessment *sale) {
  salestax_AssessmentOrBadAssessment credit = salestax_credit_note(sale);
  if (credit.kind == salestax_AssessmentOrBadAssessment_failed) {
    return refuse_with_message("", salestax_BadAssessment_message(&credit.failed));
  }

  print("Credit for a sale", invoice, &credit.ok);
  salestax_drop_Assessment(&credit.ok);
  return true;
}

// Prints a note or what still stands, or reports why it was refused. Then frees it.
static bool print_part(const char *title, const salestax_Invoice *invoice, salestax_AssessmentOrBadReturn part) {
  if (part.kind == salestax_AssessmentOrBadReturn_failed) {
    return refuse_with_message(title, salestax_BadReturn_message(&part.failed));
  }

  char heading[64];
  snprintf(heading, sizeof heading, "%s of the sale", title);
  print(heading, invoice, &part.ok);
  salestax_drop_Assessment(&part.ok);
  return true;
}

// Prints the sale, a note for each return, and what still stands. The invoice and its assessment have
// been through the library, so these calls can't abort.
static bool print_returns(const salestax_Invoice *invoice, const salestax_Assessment *sale, const Returns *returns) {
  print("Sale", invoice, sale);

  // It keeps one running count for each line, so a note takes no longer after many others.
  salestax_Return *so_far = calloc(invoice->lines.size + 1, sizeof *so_far);
  if (!so_far) return refuse(strerror(errno));
  for (size_t i = 0; i < invoice->lines.size; i++) so_far[i].line = (int64_t)i;
  salestax_ReturnSlice earlier = {so_far, invoice->lines.size};

  bool ok = true;
  for (size_t n = 0, start = 0; n < returns->count; start = returns->ends[n++]) {
    salestax_ReturnSlice now = {returns->entries + start, returns->ends[n] - start};
    char title[32];
    snprintf(title, sizeof title, "Return %zu", n + 1);
    if (print_part(title, invoice, salestax_partial_credit_note(invoice, sale, earlier, now))) {
      for (size_t i = 0; i < now.size; i++) so_far[now.data[i].line].count += now.data[i].count;
    } else {
      ok = false;
    }
  }

  ok &= print_part("What still stands", invoice, salestax_still_standing(invoice, sale, earlier));
  free(so_far);
  return ok;
}

static bool issue(const salestax_Rulebook *rules, const Request *request) {
  // The plain salestax_assess would abort the whole batch at a date such as February 30.
  const salestax_Invoice *invoice = &request->invoice;
  salestax_AssessmentOrBadInvoice sale;
  if (salestax_try_assess(NULL, rules, invoice, &sale) != salestax_RETURNED) return refuse(salestax_stopped());
  if (sale.kind == salestax_AssessmentOrBadInvoice_failed) {
    salestax_Text why = salestax_BadInvoice_message(&sale.failed);
    salestax_drop_BadInvoice(&sale.failed);
    return refuse_with_message("", why);
  }

  bool ok = true;
  if (request->kind == kind_sale) print("Sale", invoice, &sale.ok);
  else if (request->kind == kind_credit) ok = print_credit(invoice, &sale.ok);
  else ok = print_returns(invoice, &sale.ok, &request->returns);
  salestax_drop_Assessment(&sale.ok);
  return ok;
}

// Handles one line of the input, and returns false if any of it was refused.
static bool handle(const salestax_Rulebook *rules, char *input, size_t size) {
  if (strspn(input, blanks) == size) return true;
  if (input[size - 1] != '\n') return refuse("cut short, with no newline at its end");
  if (memchr(input, 0, size)) return refuse(usage);

  Request request = {.kind = kind_named(strtok(input, blanks))};
  if (request.kind == kind_unknown) return refuse(usage);

  bool ok;
  if (!make_room(&request, size)) ok = refuse(strerror(errno));
  else if (!read_request(&request)) ok = refuse(request.kind == kind_returns ? returns_usage : usage);
  else ok = issue(rules, &request);
  free_request(&request);
  return ok;
}

int main(void) {
  salestax_RulebookOrBadTables rules = salestax_compile(&district_tables);
  if (rules.kind == salestax_RulebookOrBadTables_failed) {
    salestax_Text why = salestax_BadTables_message(&rules.failed);
    fprintf(stderr, "bad tax tables: %.*s\n", (int)why.size, why.data);
    return 1;
  }

  int status = 0;
  char *input = NULL;
  size_t room = 0;
  for (ssize_t size; (size = getline(&input, &room, stdin)) >= 0;) {
    line_number++;
    if (!handle(&rules.ok, input, (size_t)size)) status = 1;
  }

  if (!feof(stdin) || fflush(stdout) != 0 || ferror(stdout)) {
    perror("batch");
    status = 1;
  }

  free(input);
  salestax_drop_Rulebook(&rules.ok);
  return status;
}
