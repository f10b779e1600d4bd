// The admin console of a pretend storage daemon. It reads lines from standard input, and prints what
// each would do. It only keeps its volumes' names.
//
// To start from it, keep the sections that are marked "Any daemon", and replace or drop those that are
// marked "This console".
#define _POSIX_C_SOURCE 200809L
#include <ctype.h>
#include <inttypes.h>
#include <stdio.h>
#include <stdlib.h>
#include <string.h>

#include "acg.h"

// The library's strings have a size, and no zero byte at the end.
#define TEXT(literal) {literal, sizeof literal - 1, 0}
#define STR(literal) ((acg_Str){literal, sizeof literal - 1})
#define PRINTED(text) (int)(text).size, (text).data

static acg_Bytes as_bytes(acg_Str text) { return (acg_Bytes){(const uint8_t *)text.data, text.size}; }
static acg_Bytes read_only(acg_MutableBytes line) { return (acg_Bytes){line.data, line.size}; }

// ---- Any daemon: showing what the library answers ----

// Underlines the word that went wrong, with one column for each UTF-8 character.
static void show_mistake(acg_Bytes line, const acg_Mistake *mistake) {
  for (int64_t at = 0; at < mistake->end; at++) {
    if ((line.data[at] & 0xc0) == 0x80) continue;
    putchar(at >= mistake->start ? '^' : line.data[at] == '\t' ? '\t' : ' ');
  }
  if (mistake->start == mistake->end) printf(" ^");
  printf("\n%.*s\n", PRINTED(mistake->message));
}

static void show_completions(const acg_Grammar *grammar, const acg_Lists *lists, acg_Bytes line) {
  acg_CompletionsOrMistake found = acg_Grammar_complete_with(grammar, line, lists);
  if (found.kind == acg_CompletionsOrMistake_failed) {
    show_mistake(line, &found.failed);
    acg_drop_Mistake(&found.failed);
    return;
  }

  printf("next:");
  for (size_t i = 0; i < found.ok.keywords.size; i++) printf(" %.*s", PRINTED(found.ok.keywords.data[i]));
  for (size_t i = 0; i < found.ok.placeholders.size; i++) printf(" %.*s", PRINTED(found.ok.placeholders.data[i]));
  for (size_t i = 0; i < found.ok.names.size; i++) printf(" %.*s", PRINTED(found.ok.names.data[i]));
  printf("\n");
  acg_drop_Completions(&found.ok);
}

// Prints the same usage lines that the parser was compiled from, so the two can't drift apart.
static void show_help(const acg_DefinitionList *found) {
  for (size_t i = 0; i < found->size; i++) {
    const acg_Definition *definition = &found->data[i];
    printf("%.*s\n    %.*s%s\n", PRINTED(definition->usage), PRINTED(definition->summary),
           definition->is_destructive ? " It has to be typed in full." : "");
  }
}

// ---- This console: its commands ----

enum { VOLUME_CREATE, VOLUME_DESCRIBE, VOLUME_DELETE, DISK_LOCATE, HELP, QUIT };

static const acg_Definition definitions[] = {
  {.id = VOLUME_CREATE,
   .usage = TEXT("volume create <name> <size:size> {[thin | thick] [replicas <count:1..8>]}"),
   .summary = TEXT("Makes a volume.")},
  {.id = VOLUME_DESCRIBE,
   .usage = TEXT("volume describe <name:@volumes>"),
   .summary = TEXT("Shows a volume's state.")},
  {.id = VOLUME_DELETE,
   .usage = TEXT("volume delete <name:@volumes> [--force]"),
   .summary = TEXT("Deletes a volume and its data."),
   .is_destructive = true},
  {.id = DISK_LOCATE,
   .usage = TEXT("disk <bay:0..23>... locate [on | off]"),
   .summary = TEXT("Turns the lights of disk bays on or off.")},
  {.id = HELP, .usage = TEXT("help [<word>...]"), .summary = TEXT("Lists the commands that begin with these words.")},
  {.id = QUIT, .usage = TEXT("quit"), .summary = TEXT("Closes the console.")},
};

static void create_volume(acg_Lists *lists, const acg_Command *command) {
  acg_Str name = acg_Command_text(command, STR("name")).value;
  if (!acg_Lists_add(lists, STR("volumes"), as_bytes(name))) {
    printf("%.*s already exists\n", PRINTED(name));
    return;
  }

  int64_t size = acg_Command_number(command, STR("size")).value;
  acg_IntOrNone count = acg_Command_number(command, STR("count"));
  const char *kind = acg_Command_has_keyword(command, STR("thin")) ? "thin" : "thick";
  printf("creating %.*s: %" PRId64 " bytes, %s, replicas: %" PRId64 "\n", PRINTED(name), size, kind,
         count.is_some ? count.value : 1);
}

// A value that's repeated has an argument for each time.
static void locate_disks(const acg_Command *command) {
  const char *state = acg_Command_has_keyword(command, STR("off")) ? "off" : "on";
  for (size_t i = 0; i < command->arguments.size; i++) {
    const acg_Value *value = &command->arguments.data[i].value;
    if (value->kind == acg_Value_number) printf("bay %" PRId64 "'s light is %s\n", value->number, state);
  }
}

// Returns false if the console should close.
static bool carry_out(acg_Lists *lists, const acg_Command *command) {
  switch (command->id) {
  case VOLUME_CREATE:
    create_volume(lists, command);
    break;
  case VOLUME_DESCRIBE: {
    acg_Str name = acg_Command_text(command, STR("name")).value;
    printf("describing %.*s\n", PRINTED(name));
    break;
  }
  case VOLUME_DELETE: {
    acg_Str name = acg_Command_text(command, STR("name")).value;
    bool is_forced = acg_Command_has_keyword(command, STR("--force"));
    acg_Lists_remove(lists, STR("volumes"), as_bytes(name));
    printf("deleting %.*s%s\n", PRINTED(name), is_forced ? ", by force" : "");
    break;
  }
  case DISK_LOCATE:
    locate_disks(command);
    break;
  case QUIT:
    return false;
  }
  return true;
}

// ---- This console: `help`, followed by the words of a command ----

static acg_MutableBytes first_word(acg_MutableBytes line) {
  size_t start = 0;
  while (start < line.size && isblank(line.data[start])) start++;
  size_t end = start;
  while (end < line.size && !isblank(line.data[end])) end++;
  return (acg_MutableBytes){line.data + start, end - start};
}

// `help` may be abbreviated. This supposes that no other command's keyword is one of its abbreviations, such as `h`.
static bool begins_with_help(acg_MutableBytes line) {
  acg_MutableBytes word = first_word(line);
  return word.size > 0 && word.size <= strlen("help") && !memcmp(word.data, "help", word.size);
}

// <word> takes no unquoted dash, but the command that's asked about may, so that mistake is a request too.
static bool asks_for_help(acg_MutableBytes line, const acg_CommandOrMistake *parsed) {
  if (parsed->kind == acg_CommandOrMistake_ok) return parsed->ok.id == HELP;
  return parsed->failed.problem == acg_Problem_unknown_word && begins_with_help(line);
}

static void hide_dashes(acg_MutableBytes words) {
  for (size_t at = 0; at < words.size; at++) {
    if (words.data[at] == '-') words.data[at] = '_';
  }
}

static void help(const acg_Grammar *grammar, acg_MutableBytes line) {
  acg_MutableBytes command = first_word(line);
  uint8_t *rest = command.data + command.size;
  acg_MutableBytes topic = {rest, (size_t)(line.data + line.size - rest)};

  // If the topic is `help` itself, any readable words may follow. The library would stop checking at a dash.
  if (begins_with_help(topic)) hide_dashes(topic);

  acg_DefinitionListOrMistake found = acg_Grammar_help(grammar, read_only(topic));
  if (found.kind == acg_DefinitionListOrMistake_ok) {
    show_help(&found.ok);
    acg_drop_DefinitionList(&found.ok);
  } else {
    printf("%.*s\n", PRINTED(found.failed.message));
    acg_drop_Mistake(&found.failed);
  }
}

// ---- Any daemon: running a line ----

static bool is_blank_line(const acg_Mistake *mistake) {
  return mistake->problem == acg_Problem_incomplete && mistake->word == 0;
}

// Returns false if the console should close.
static bool run(const acg_Grammar *grammar, acg_Lists *lists, acg_MutableBytes line) {
  acg_CommandOrMistake parsed = acg_Grammar_parse_with(grammar, read_only(line), lists);
  bool is_command = parsed.kind == acg_CommandOrMistake_ok, goes_on = true;
  if (asks_for_help(line, &parsed)) {  // Only this console needs this case.
    help(grammar, line);
  } else if (is_command) {
    goes_on = carry_out(lists, &parsed.ok);
  } else if (!is_blank_line(&parsed.failed)) {
    show_mistake(read_only(line), &parsed.failed);
  }

  if (is_command) {
    acg_drop_Command(&parsed.ok);
  } else {
    acg_drop_Mistake(&parsed.failed);
  }
  return goes_on;
}

// ---- This console: a final ? asks for completions ----

// Returns the line without any of these bytes at its end.
static acg_MutableBytes trimmed(acg_MutableBytes line, const char *bytes) {
  while (line.size > 0 && memchr(bytes, line.data[line.size - 1], strlen(bytes))) line.size--;
  return line;
}

// A daemon that has a key for completions needs none of this, and passes each line to `run` as it was typed.
static bool complete_or_run(const acg_Grammar *grammar, acg_Lists *lists, acg_MutableBytes line) {
  // A comment may have a ? of its own, or follow one.
  acg_blank_comments(line);

  // The library refuses a CR before the final break, but cutting the line any shorter could hide that CR.
  line = trimmed(line, "\r\n");
  if (memchr(line.data, '\r', line.size)) return run(grammar, lists, line);

  // A blank mustn't hide a final ?, or the question would be carried out as a command.
  line = trimmed(line, " \t");
  if (line.size == 0 || line.data[line.size - 1] != '?') return run(grammar, lists, line);

  show_completions(grammar, lists, (acg_Bytes){line.data, line.size - 1});
  return true;
}

// ---- Any daemon: setting up, and reading lines ----

int main(void) {
  acg_DefinitionSlice all = {definitions, sizeof definitions / sizeof *definitions};
  acg_GrammarOrGrammarError compiled = acg_Grammar_compile(all);
  if (compiled.kind == acg_GrammarOrGrammarError_failed) {
    fprintf(stderr, "%.*s: at byte %" PRId64 ": %.*s\n", PRINTED(definitions[compiled.failed.definition].usage),
            compiled.failed.offset, PRINTED(compiled.failed.message));
    acg_drop_GrammarError(&compiled.failed);
    return 1;
  }

  acg_Lists lists;
  acg_Lists_new(&lists);

  char *buffer = NULL;
  size_t capacity = 0;
  ssize_t size;
  while ((size = getline(&buffer, &capacity, stdin)) > 0) {
    if (!complete_or_run(&compiled.ok, &lists, (acg_MutableBytes){(uint8_t *)buffer, (size_t)size})) break;
    fflush(stdout);
  }

  free(buffer);
  acg_drop_Lists(&lists);
  acg_drop_Grammar(&compiled.ok);
}
