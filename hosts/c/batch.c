// An invoicing batch job. It reads an invoice from each line of its input, and prints it:
//
//     sale|credit DISTRICT YYYY-MM-DD [PRODUCT QUANTITY CENTS net|gross]...
//
// `credit` prints the full credit note for that sale. A bad invoice is reported and skipped, and
// the exit status is then 1.
#include <errno.h>
#include <inttypes.h>
#include <stdio.h>
#include <stdlib.h>
#include <string.h>
#include "districts.h"

static size_t line_number;

static bool refuse(const char *why, size_t size) {
  fprintf(stderr, "line %zu: %.*s\n", line_number, (int)size, why);
  return false;
}

static salestax_Text text(const char *word) { return (salestax_Text){word, strlen(word), 0}; }

static const char blanks[] = " \t\r\n";

// Returns "" once the line has run out.
static const char *next_word(void) {
  const char *word = strtok(NULL, blanks);
  return word ? word : "";
}

static bool read_number(int64_t *number) {
  const char *word = next_word();
  char *end;
  errno = 0;
  *number = strtoll(word, &end, 10);
  return end != word && *end == 0 && errno == 0;
}

static bool read_date(salestax_Date *date) {
  char extra;
  return sscanf(next_word(), "%4" SCNd64 "-%2" SCNd64 "-%2" SCNd64 "%c",
                &date->year, &date->month, &date->day, &extra) == 3;
}

// The invoice borrows the input's words, and needs room in its list for them all.
static bool read_invoice(salestax_Invoice *invoice) {
  invoice->district = text(next_word());
  if (!read_date(&invoice->sale_date)) return false;
  for (const char *product; *(product = next_word());) {
    salestax_Line line = {.product = text(product)};
    if (!read_number(&line.quantity) || !read_number(&line.unit_price)) return false;
    const char *basis = next_word();
    if (strcmp(basis, "net") == 0) line.price_is = salestax_Basis_net;
    else if (strcmp(basis, "gross") == 0) line.price_is = salestax_Basis_gross;
    else return false;
    invoice->lines.data[invoice->lines.size++] = line;
  }
  return true;
}

static void print_cents(int64_t cents) {
  char digits[32];
  snprintf(digits, sizeof digits, "%s%lld.%02lld", cents < 0 ? "-" : "", llabs(cents) / 100, llabs(cents) % 100);
  printf(" %9s", digits);
}

static void print_row(const char *title, const salestax_Amounts *amounts) {
  printf("  %-8s", title);
  print_cents(amounts->net);
  for (size_t a = 0; a < amounts->taxes.size; a++) print_cents(amounts->taxes.data[a]);
  print_cents(amounts->gross);
  putchar('\n');
}

static void print(const char *title, const salestax_Invoice *invoice, const salestax_Assessment *owed) {
  salestax_Date date = invoice->sale_date;
  printf("%s in %s on %04" PRId64 "-%02" PRId64 "-%02" PRId64 "\n",
         title, invoice->district.data, date.year, date.month, date.day);
  printf("  %-8s %9s", "", "net");
  for (size_t a = 0; a < owed->authorities.size; a++) {
    printf(" %9.*s", (int)owed->authorities.data[a].size, owed->authorities.data[a].data);
  }
  printf(" %9s\n", "gross");
  for (size_t i = 0; i < owed->lines.size; i++) print_row(invoice->lines.data[i].product.data, &owed->lines.data[i]);
  print_row("total", &owed->total);
}

static bool issue(const salestax_Rulebook *rules, const salestax_Invoice *invoice, bool is_credit) {
  // The plain salestax_assess would abort the whole batch at a date such as February 30.
  salestax_AssessmentOrBadInvoice sale;
  if (salestax_try_assess(NULL, rules, invoice, &sale) != salestax_RETURNED) {
    return refuse(salestax_stopped(), strlen(salestax_stopped()));
  }

  if (sale.kind == salestax_AssessmentOrBadInvoice_failed) {
    salestax_Text why = salestax_BadInvoice_message(&sale.failed);
    refuse(why.data, why.size);
    salestax_drop_Text(&why);
    salestax_drop_BadInvoice(&sale.failed);
    return false;
  }

  if (is_credit) {
    salestax_Assessment credit = salestax_credit_note(&sale.ok);
    print("Credit for a sale", invoice, &credit);
    salestax_drop_Assessment(&credit);
  } else {
    print("Sale", invoice, &sale.ok);
  }

  salestax_drop_Assessment(&sale.ok);
  return true;
}

static bool handle(const salestax_Rulebook *rules, char *input, size_t size) {
  static const char usage[] = "expected sale|credit DISTRICT YYYY-MM-DD [PRODUCT QUANTITY CENTS net|gross]...";
  if (strlen(input) != size) return refuse(usage, strlen(usage));
  const char *kind = strtok(input, blanks);
  if (!kind) return true;

  // Each of an invoice's lines takes at least 10 bytes, as in " p 1 1 net".
  salestax_Invoice invoice = {.lines = {.data = calloc(size / 10 + 1, sizeof(salestax_Line))}};
  if (!invoice.lines.data) return refuse(strerror(errno), strlen(strerror(errno)));

  bool is_credit = strcmp(kind, "credit") == 0;
  bool is_read = (is_credit || strcmp(kind, "sale") == 0) && read_invoice(&invoice);
  bool is_issued = is_read ? issue(rules, &invoice, is_credit) : refuse(usage, strlen(usage));
  free(invoice.lines.data);
  return is_issued;
}

int main(void) {
  salestax_RulebookOrBadTables rules = salestax_compile(&district_tables);
  if (rules.kind == salestax_RulebookOrBadTables_failed) {
    salestax_Text why = salestax_BadTables_message(&rules.failed);
    fprintf(stderr, "bad tax tables: %.*s\n", (int)why.size, why.data);
    return 1;
  }

  int status = 0;
  char *input = NULL;
  size_t room = 0;
  for (ssize_t size; (size = getline(&input, &room, stdin)) >= 0;) {
    line_number++;
    if (!handle(&rules.ok, input, (size_t)size)) status = 1;
  }

  if (!feof(stdin) || fflush(stdout) != 0 || ferror(stdout)) {
    perror("batch");
    status = 1;
  }

  free(input);
  salestax_drop_Rulebook(&rules.ok);
  return status;
}
