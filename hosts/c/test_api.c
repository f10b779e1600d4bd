// Tests what only a caller in C can show: ownership, raw bytes, threads, large inputs and capped heaps.
#define _POSIX_C_SOURCE 200809L
#include <pthread.h>
#include <stdio.h>
#include <stdlib.h>
#include <string.h>
#include <time.h>

#include "acg.h"

#define EXPECT(condition)                                       \
  do {                                                          \
    if (!(condition)) {                                         \
      printf("FAILED at line %d: %s\n", __LINE__, #condition);  \
      exit(1);                                                  \
    }                                                           \
  } while (0)

#define EXPECT_WITHIN(seconds, call)                     \
  do {                                                   \
    clock_t start = clock();                             \
    call;                                                \
    EXPECT(clock() - start < seconds * CLOCKS_PER_SEC);  \
  } while (0)

// A daemon's commands should compile within 5 s, even under the sanitizers.
#define COMPILING_SECONDS 5

// A call with large lists should take a tenth of a second. This allows for the sanitizers and a slow machine.
#define LISTS_SECONDS 0.5

#define EQUALS(text, literal) ((text).size == sizeof literal - 1 && !memcmp((text).data, literal, (text).size))
#define BYTES(literal) ((acg_Bytes){(const uint8_t *)literal, sizeof literal - 1})
#define VOLUMES ((acg_Str){"volumes", 7})

static acg_Bytes bytes(const char *string) { return (acg_Bytes){(const uint8_t *)string, strlen(string)}; }

static acg_GrammarOrGrammarError compile(const char *usage) {
  acg_Definition definition = {.id = 42, .usage = {usage, strlen(usage), 0}};
  return acg_Grammar_compile((acg_DefinitionSlice){&definition, 1});
}

static acg_Grammar grammar_of(const char *usage) {
  acg_GrammarOrGrammarError compiled = compile(usage);
  EXPECT(compiled.kind == acg_GrammarOrGrammarError_ok);
  return compiled.ok;
}

static acg_Command accepted(const acg_Grammar *grammar, acg_Bytes line) {
  acg_CommandOrMistake parsed = acg_Grammar_parse(grammar, line);
  EXPECT(parsed.kind == acg_CommandOrMistake_ok);
  return parsed.ok;
}

static void expect_refused(const acg_Grammar *grammar, acg_Bytes line, acg_Problem problem, int64_t word) {
  acg_CommandOrMistake parsed = acg_Grammar_parse(grammar, line);
  EXPECT(parsed.kind == acg_CommandOrMistake_failed);
  EXPECT(parsed.failed.problem == problem && parsed.failed.word == word);
  acg_drop_Mistake(&parsed.failed);
}

// Returns `start`, followed by `format` printed with each number below `count`, and then `end`.
static char *numbered(const char *start, const char *format, int count, const char *end) {
  char *text;
  size_t size;
  FILE *stream = open_memstream(&text, &size);
  EXPECT(stream);
  fputs(start, stream);
  for (int i = 0; i < count; i++) fprintf(stream, format, i);
  fputs(end, stream);
  EXPECT(fclose(stream) == 0);
  return text;
}

// Writes the usage line of the definition that has this id.
typedef void UsageWriter(FILE *usage, int id, const void *context);

// Returns `count` definitions, whose ids are their indexes. They last until the next call.
static acg_DefinitionSlice written_definitions(UsageWriter *write, const void *context, int count) {
  enum { MAX_COUNT = 2001, MAX_SIZE = 1000 };
  static char usages[MAX_COUNT][MAX_SIZE];
  static acg_Definition definitions[MAX_COUNT];
  EXPECT(count <= MAX_COUNT);
  for (int id = 0; id < count; id++) {
    FILE *usage = fmemopen(usages[id], MAX_SIZE, "w");
    EXPECT(usage);
    write(usage, id, context);
    long size = ftell(usage);
    EXPECT(fclose(usage) == 0 && size < MAX_SIZE);
    definitions[id] = (acg_Definition){.id = id, .usage = {usages[id], (size_t)size, 0}};
  }
  return (acg_DefinitionSlice){definitions, (size_t)count};
}

static void write_formatted(FILE *usage, int id, const void *format) { fprintf(usage, format, id); }

// These usage lines are `format` printed with each id.
static acg_DefinitionSlice numbered_definitions(const char *format, int count) {
  return written_definitions(write_formatted, format, count);
}

static acg_Grammar grammar_from(acg_DefinitionSlice definitions) {
  acg_GrammarOrGrammarError compiled = acg_Grammar_compile(definitions);
  EXPECT(compiled.kind == acg_GrammarOrGrammarError_ok);
  return compiled.ok;
}

static void bad_usage_is_reported(void) {
  char *deep = numbered("", "(", 100000, "");
  acg_GrammarOrGrammarError compiled = compile(deep);
  EXPECT(compiled.kind == acg_GrammarOrGrammarError_failed);
  EXPECT(EQUALS(compiled.failed.message, "brackets can only be nested 64 deep"));
  acg_drop_GrammarError(&compiled.failed);
  free(deep);
}

static void results_outlive_their_inputs(void) {
  char *usage = strdup("show <name>"), *line = strdup("sh logs");
  acg_Grammar grammar = grammar_of(usage);
  free(usage);
  acg_Command command = accepted(&grammar, bytes(line));
  free(line);
  acg_drop_Grammar(&grammar);

  EXPECT(command.id == 42 && command.arguments.size == 2);
  EXPECT(EQUALS(command.arguments.data[0].name, "show"));
  EXPECT(EQUALS(command.arguments.data[1].value.text, "logs"));
  acg_drop_Command(&command);
}

static void any_bytes_are_safe(void) {
  acg_Grammar grammar = grammar_of("show <name>");
  expect_refused(&grammar, (acg_Bytes){NULL, 0}, acg_Problem_incomplete, 0);
  expect_refused(&grammar, BYTES("show a\0b"), acg_Problem_bad_character, 1);
  expect_refused(&grammar, BYTES("show \xff\xfe"), acg_Problem_bad_character, 1);
  acg_drop_Grammar(&grammar);
}

static void *parse_often(void *grammar) {
  for (int i = 0; i < 5000; i++) {
    acg_Command command = accepted(grammar, BYTES("m thin c 3"));
    EXPECT(acg_Command_number(&command, (acg_Str){"n", 1}).value == 3);
    acg_drop_Command(&command);
    expect_refused(grammar, BYTES("m thin thin"), acg_Problem_repeated_option, 2);
  }
  return NULL;
}

static void threads_share_a_grammar(void) {
  acg_Grammar grammar = grammar_of("make {[thin] [copies <n:int>]}");
  pthread_t threads[4];
  for (int i = 0; i < 4; i++) EXPECT(pthread_create(&threads[i], NULL, parse_often, &grammar) == 0);
  for (int i = 0; i < 4; i++) EXPECT(pthread_join(threads[i], NULL) == 0);
  acg_drop_Grammar(&grammar);
}

static void write_in_four_groups(FILE *usage, int id, const void *unused) {
  (void)unused;
  fprintf(usage, "group%d <name> verb%d {[--force] [limit <n:size>]}", id % 4, id);
}

static void two_thousand_commands(void) {
  enum { COUNT = 2000 };
  acg_Grammar grammar = grammar_from(written_definitions(write_in_four_groups, NULL, COUNT));
  for (int i = 0; i < COUNT; i++) {
    char line[100];
    sprintf(line, "group%d logs verb%d l 1G --f", i % 4, i);
    acg_Command command = accepted(&grammar, bytes(line));
    EXPECT(command.id == i);
    acg_drop_Command(&command);
  }
  acg_drop_Grammar(&grammar);
}

static void five_hundred_options(void) {
  char *usage = numbered("set {", "[option%d <n:int>]", 500, "}"), *line = numbered("set", " option%d 1", 500, "");
  acg_Grammar grammar = grammar_of(usage);
  acg_Command command = accepted(&grammar, bytes(line));
  EXPECT(command.arguments.size == 1001);
  acg_drop_Command(&command);
  acg_drop_Grammar(&grammar);
  free(usage);
  free(line);
}

static void huge_lines(void) {
  acg_Grammar grammar = grammar_of("copy <from>... <to>");
  char *many_words = numbered("copy", " v%d", 200000, " last"), *long_word = numbered("", "x%d", 1000000, "");
  acg_Command command = accepted(&grammar, bytes(many_words));
  EXPECT(command.arguments.size == 200002);
  EXPECT(EQUALS(acg_Command_text(&command, (acg_Str){"to", 2}).value, "last"));
  acg_drop_Command(&command);
  expect_refused(&grammar, bytes(long_word), acg_Problem_unknown_word, 0);

  acg_CompletionsOrMistake found = acg_Grammar_complete(&grammar, bytes(many_words));
  EXPECT(found.kind == acg_CompletionsOrMistake_ok && found.ok.placeholders.size == 2);
  acg_drop_Completions(&found.ok);
  acg_DefinitionListOrMistake help = acg_Grammar_help(&grammar, bytes(many_words));
  EXPECT(help.kind == acg_DefinitionListOrMistake_ok && help.ok.size == 1);
  acg_drop_DefinitionList(&help.ok);

  acg_drop_Grammar(&grammar);
  free(many_words);
  free(long_word);
}

static void huge_comments(void) {
  acg_Grammar grammar = grammar_of("copy <from>... <to>");
  char *one = numbered("copy a b #", " \"%d\x1b\xff", 1000000, "\r\n"), *many = numbered("copy", " # %d\r", 200000, "");
  acg_Command command = accepted(&grammar, bytes(one));
  EXPECT(command.arguments.size == 3);
  acg_drop_Command(&command);
  expect_refused(&grammar, bytes(many), acg_Problem_bad_character, 1);

  acg_CompletionsOrMistake found = acg_Grammar_complete(&grammar, bytes(one));
  EXPECT(found.kind == acg_CompletionsOrMistake_ok && found.ok.placeholders.size == 0);
  EXPECT((size_t)found.ok.start == strlen(one) - 2);
  acg_drop_Completions(&found.ok);

  acg_blank_comments((acg_MutableBytes){NULL, 0});
  acg_blank_comments((acg_MutableBytes){(uint8_t *)many, strlen(many)});
  EXPECT(strspn(many, "copy \r") == strlen(many));

  acg_drop_Grammar(&grammar);
  free(one);
  free(many);
}

// A heap's limit counts only what the library allocates, so it means the same on any machine.
static void a_long_name_that_many_commands_take(void) {
  acg_Grammar grammar = grammar_from(numbered_definitions("volume <name> verb%d", 500));
  char *line = numbered("volume ", "x", 1000000, " verb7");
  acg_Heap heap = {.limit = 16 << 20};
  static acg_CommandOrMistake parsed;
  EXPECT(acg_TRY(&heap, parsed = acg_Grammar_parse(&grammar, bytes(line))) == acg_RETURNED);
  EXPECT(parsed.kind == acg_CommandOrMistake_ok && parsed.ok.id == 7);
  acg_free_heap(&heap);
  acg_drop_Grammar(&grammar);
  free(line);
}

static size_t usage_bytes(acg_DefinitionSlice definitions) {
  size_t total = 0;
  for (size_t i = 0; i < definitions.size; i++) total += definitions.data[i].usage.size;
  return total;
}

// The limit has a share for the line and a share for the grammar, and none for their product.
static void expect_cheap_to_read(acg_DefinitionSlice definitions, const char *line) {
  acg_Grammar grammar = grammar_from(definitions);
  acg_Command command = accepted(&grammar, bytes(line));
  size_t limit = 600 * command.arguments.size + 8 * strlen(line) + 100 * usage_bytes(definitions);
  acg_drop_Command(&command);

  acg_Heap heaps[] = {{.limit = limit}, {.limit = limit}, {.limit = limit}};
  EXPECT(acg_TRY(&heaps[0], acg_Grammar_parse(&grammar, bytes(line))) == acg_RETURNED);
  EXPECT(acg_TRY(&heaps[1], acg_Grammar_complete(&grammar, bytes(line))) == acg_RETURNED);
  EXPECT(acg_TRY(&heaps[2], acg_Grammar_help(&grammar, bytes(line))) == acg_RETURNED);
  for (int i = 0; i < 3; i++) acg_free_heap(&heaps[i]);
  acg_drop_Grammar(&grammar);
}

static void a_grammar_does_not_multiply_a_lines_memory(void) {
  // In each case, every command stays possible until the line's last word.
  const struct { const char *format, *repeated; } cases[] = {
    {"v <name> verb%d", "long-name-long-name-"},
    {"v <name>... verb%d", "x%d "},
    {"v <name%1$d>... verb%1$d", "\"x %d\" "},
    {"v <bay:int>... verb%d", "%d "},
    {"v <name>... [<vol:@volumes> now] verb%d", "x%d "},
    {"v (on | off)... verb%d", "on of "},
    {"v (<name> | all)... verb%d", "al "},
    {"v {[tag <tag>]...} verb%d", "tag x "},
    {"v (disk {[ssd] [spare]})... verb%d", "disk spare ssd "},
  };
  for (size_t i = 0; i < sizeof cases / sizeof *cases; i++) {
    char *line = numbered("v ", cases[i].repeated, 1000, " verb0");
    for (int count = 1; count <= 100; count *= 10) {
      expect_cheap_to_read(numbered_definitions(cases[i].format, count), line);
    }
    free(line);
  }

  // Nor does each word cost more for the options that came before it.
  char *usage = numbered("set {", "[o%d]", 200, "} <name>..."), *options = numbered("set", " o%d", 200, "");
  char *line = numbered(options, " x", 3000, "");
  acg_Definition definition = {.usage = {usage, strlen(usage), 0}};
  expect_cheap_to_read((acg_DefinitionSlice){&definition, 1}, line);
  free(usage);
  free(options);
  free(line);
}

static void many_commands_with_one_first_word(void) {
  acg_Heap heap = {.limit = 16 << 20};
  EXPECT(acg_TRY(&heap, acg_Grammar_compile(numbered_definitions("volume verb%d <name>", 2000))) == acg_RETURNED);
  acg_free_heap(&heap);
}

static void expect_cheap_to_compile(acg_DefinitionSlice definitions, bool is_valid) {
  acg_Heap heap = {.limit = 200 * usage_bytes(definitions)};
  static acg_GrammarOrGrammarError compiled;
  EXPECT(acg_TRY(&heap, compiled = acg_Grammar_compile(definitions)) == acg_RETURNED);
  EXPECT((compiled.kind == acg_GrammarOrGrammarError_ok) == is_valid);
  acg_free_heap(&heap);
}

static void compiling_takes_memory_in_step_with_the_commands(void) {
  // These are the ways that commands can begin alike.
  const char *formats[] = {
    "volume verb%d <name>",
    "volume snapshot <name> verb%d",
    "<name> verb%d",
    "[no] verb%d <name>",
    "(volume | disk) <name>... verb%d",
    "{[--json] [--quiet]} verb%d",
  };
  for (int count = 30; count <= 480; count *= 4) {
    for (size_t i = 0; i < sizeof formats / sizeof *formats; i++) {
      expect_cheap_to_compile(numbered_definitions(formats[i], count), true);
    }
    expect_cheap_to_compile(numbered_definitions("volume show <name%d>", count), false);
  }
}

// The definition that has `rival_id` shares a line with an earlier one.
static void write_with_global_options(FILE *usage, int id, const void *rival_id) {
  if (id == *(const int *)rival_id) {
    fputs("--opt3 <v> g7 v3 <other>", usage);
    return;
  }

  fputs("{", usage);
  for (int option = 1; option <= 20; option++) fprintf(usage, "[--opt%d <v>] ", option);
  fprintf(usage, "} g%d v%d <name>", id / 20, id % 20);
}

static void two_thousand_commands_with_global_options(void) {
  const int count = 2000;
  acg_DefinitionSlice with_rival = written_definitions(write_with_global_options, &count, count + 1);
  acg_Grammar grammar;
  EXPECT_WITHIN(COMPILING_SECONDS, grammar = grammar_from((acg_DefinitionSlice){with_rival.data, (size_t)count}));
  acg_Command command = accepted(&grammar, BYTES("--opt3 x g7 v3 a"));
  EXPECT(command.id == 143);
  acg_drop_Command(&command);
  acg_drop_Grammar(&grammar);

  acg_GrammarOrGrammarError compiled;
  EXPECT_WITHIN(COMPILING_SECONDS, compiled = acg_Grammar_compile(with_rival));
  EXPECT(compiled.kind == acg_GrammarOrGrammarError_failed && compiled.failed.definition == count);
  acg_drop_GrammarError(&compiled.failed);
}

enum { BEGINNINGS = 6, ENDINGS = 5 };

// Writes one of the ways for commands to begin with much the same 20 options.
static void write_beginning(FILE *usage, int kind, int id) {
  const char *const parts[BEGINNINGS][3] = {
    {"{", "[--opt%d <v>]", "}"},
    {"{", "[--opt%d <v>]", "[--own%d]}"},
    {"admin {", "[--opt%d <v%d:int>]...", "}"},
    {"", "[--opt%d <v>]", ""},
    {"[--all", " | --opt%d <v>", "]..."},
    {"[no] {", "[--opt%1$d | --no%1$d]", "}"},
  };
  fputs(parts[kind][0], usage);
  for (int i = 0; i < 20; i++) fprintf(usage, parts[kind][1], (i + id) % 20, id);
  fprintf(usage, parts[kind][2], id);
}

// Writes one of the ways for the rest of them to differ.
static void write_ending(FILE *usage, int kind, int id) {
  const char *const formats[ENDINGS - 1] = {
    " g%d v%d <name>",
    " volume <name> w%d w%d",
    " (g%1$d | h%1$d) (v%2$d <name> | w%2$d)",
    " g%d v%d {[--force] [--wait <n:int>]}",
  };
  if (kind < ENDINGS - 1) {
    fprintf(usage, formats[kind], id / 20, id % 20);
  } else {
    // These all have the same keywords, in different orders.
    for (int bit = 0; bit < 11; bit++) fputs(id >> bit & 1 ? " on" : " off", usage);
  }
}

static void write_options_first(FILE *usage, int id, const void *kind) {
  write_beginning(usage, *(const int *)kind / ENDINGS, id);
  write_ending(usage, *(const int *)kind % ENDINGS, id);
}

static void options_first_never_make_compiling_slow(void) {
  for (int kind = 0; kind < BEGINNINGS * ENDINGS; kind++) {
    acg_DefinitionSlice definitions = written_definitions(write_options_first, &kind, 1000);
    acg_Grammar grammar;
    EXPECT_WITHIN(COMPILING_SECONDS, grammar = grammar_from(definitions));
    acg_drop_Grammar(&grammar);
  }
}

static bool is_accepted_with(const acg_Grammar *grammar, const acg_Lists *lists, const char *line) {
  acg_CommandOrMistake parsed = acg_Grammar_parse_with(grammar, bytes(line), lists);
  if (parsed.kind == acg_CommandOrMistake_ok) {
    acg_drop_Command(&parsed.ok);
    return true;
  }

  EXPECT(parsed.failed.problem == acg_Problem_unknown_name);
  acg_drop_Mistake(&parsed.failed);
  return false;
}

static void names_are_any_bytes_and_are_copied(void) {
  acg_Grammar grammar = grammar_of("show <vol:@volumes>");
  char *name = strdup("my disk");
  acg_Bytes names[] = {bytes(name), BYTES("a\0b"), BYTES("\xff"), BYTES("a\x1b"), {NULL, 0}, bytes(name)};
  acg_Lists lists;
  acg_Lists_new(&lists);
  acg_Lists_set(&lists, VOLUMES, (acg_BytesSlice){names, sizeof names / sizeof *names});
  free(name);
  EXPECT(is_accepted_with(&grammar, &lists, "show \"\"") && !is_accepted_with(&grammar, &lists, "show a"));

  acg_CompletionsOrMistake found = acg_Grammar_complete_with(&grammar, BYTES("show "), &lists);
  acg_drop_Lists(&lists);
  acg_drop_Grammar(&grammar);
  EXPECT(found.kind == acg_CompletionsOrMistake_ok && found.ok.names.size == 2);
  EXPECT(EQUALS(found.ok.names.data[0], "\"\"") && EQUALS(found.ok.names.data[1], "\"my disk\""));
  acg_drop_Completions(&found.ok);
}

typedef struct {
  const acg_Grammar *grammar;
  const acg_Lists *shared;
  const char *name, *line, *others_line;
} Administrator;

static void *change_lists_often(void *argument) {
  const Administrator *self = argument;
  acg_Lists own;
  acg_Lists_new(&own);
  for (int i = 0; i < 2000; i++) {
    EXPECT(acg_Lists_add(&own, VOLUMES, bytes(self->name)));
    EXPECT(is_accepted_with(self->grammar, &own, self->line));
    EXPECT(!is_accepted_with(self->grammar, &own, self->others_line));
    EXPECT(acg_Lists_remove(&own, VOLUMES, bytes(self->name)));
    EXPECT(!is_accepted_with(self->grammar, &own, self->line));
    EXPECT(is_accepted_with(self->grammar, self->shared, "show logs"));
  }
  acg_drop_Lists(&own);
  return NULL;
}

static void threads_use_their_own_lists_and_a_shared_one(void) {
  acg_Grammar grammar = grammar_of("show <vol:@volumes>");
  acg_Lists shared;
  acg_Lists_new(&shared);
  EXPECT(acg_Lists_add(&shared, VOLUMES, BYTES("logs")));
  Administrator all[] = {
    {&grammar, &shared, "a", "show a", "show b"},
    {&grammar, &shared, "b", "show b", "show c"},
    {&grammar, &shared, "c", "show c", "show a"},
  };
  pthread_t threads[3];
  for (int i = 0; i < 3; i++) EXPECT(pthread_create(&threads[i], NULL, change_lists_often, &all[i]) == 0);
  for (int i = 0; i < 3; i++) EXPECT(pthread_join(threads[i], NULL) == 0);
  acg_drop_Lists(&shared);
  acg_drop_Grammar(&grammar);
}

static void a_hundred_thousand_names(void) {
  enum { COUNT = 100000, SIZE = 100 };
  static char name[SIZE + 1], line[1000 * (SIZE + 1) + 100];
  acg_Lists lists;
  acg_Lists_new(&lists);
  char *end = stpcpy(line, "delete");
  for (int i = 0; i < COUNT; i++) {
    for (int at = 0; at < SIZE; at++) name[at] = "0123456789abcdef"[rand() % 16];
    EXPECT(acg_Lists_add(&lists, VOLUMES, bytes(name)));
    if (i % 100 == 0) end += sprintf(end, " %s", name);
  }

  acg_Grammar grammar = grammar_of("delete <vol:@volumes>...");
  EXPECT_WITHIN(LISTS_SECONDS, EXPECT(is_accepted_with(&grammar, &lists, line)));

  // Many commands take the list here, and have keywords that a name might begin.
  acg_Grammar crowded = grammar_from(numbered_definitions("delete (<vol:@volumes> | all%1$d) verb%1$d", 1000));
  acg_CompletionsOrMistake found;
  EXPECT_WITHIN(LISTS_SECONDS, found = acg_Grammar_complete_with(&crowded, BYTES("delete "), &lists));
  EXPECT(found.kind == acg_CompletionsOrMistake_ok && found.ok.names.size == COUNT);
  acg_drop_Completions(&found.ok);

  acg_CommandOrMistake parsed;
  sprintf(line, "delete x%.*sx", SIZE - 2, name + 1);
  EXPECT_WITHIN(LISTS_SECONDS, parsed = acg_Grammar_parse_with(&crowded, bytes(line), &lists));
  EXPECT(parsed.kind == acg_CommandOrMistake_failed && parsed.failed.suggestion.is_some);
  EXPECT(parsed.failed.suggestion.value.size == SIZE && !memcmp(parsed.failed.suggestion.value.data, name, SIZE));
  acg_drop_Mistake(&parsed.failed);

  acg_drop_Grammar(&crowded);
  acg_drop_Grammar(&grammar);
  acg_drop_Lists(&lists);
}

static void a_huge_word_is_compared_with_a_huge_name(void) {
  char *name = numbered("", "a", 1000000, ""), *line = numbered("show ", "b", 1000000, "");
  acg_Grammar grammar = grammar_of("show <vol:@volumes>");
  acg_Lists lists;
  acg_Lists_new(&lists);
  EXPECT(acg_Lists_add(&lists, VOLUMES, bytes(name)));
  EXPECT_WITHIN(LISTS_SECONDS, EXPECT(!is_accepted_with(&grammar, &lists, line)));
  acg_drop_Lists(&lists);
  acg_drop_Grammar(&grammar);
  free(name);
  free(line);
}

static void run(const char *name, void (*test)(void)) {
  clock_t start = clock();
  test();
  printf("%s: passed in %ld ms\n", name, (long)((clock() - start) * 1000 / CLOCKS_PER_SEC));
}

#define RUN(test) run(#test, test)

int main(void) {
  RUN(bad_usage_is_reported);
  RUN(results_outlive_their_inputs);
  RUN(any_bytes_are_safe);
  RUN(threads_share_a_grammar);
  RUN(two_thousand_commands);
  RUN(five_hundred_options);
  RUN(huge_lines);
  RUN(huge_comments);
  RUN(a_grammar_does_not_multiply_a_lines_memory);
  RUN(a_long_name_that_many_commands_take);
  RUN(compiling_takes_memory_in_step_with_the_commands);
  RUN(many_commands_with_one_first_word);
  RUN(two_thousand_commands_with_global_options);
  RUN(options_first_never_make_compiling_slow);
  RUN(names_are_any_bytes_and_are_copied);
  RUN(threads_use_their_own_lists_and_a_shared_one);
  RUN(a_hundred_thousand_names);
  RUN(a_huge_word_is_compared_with_a_huge_name);
}
