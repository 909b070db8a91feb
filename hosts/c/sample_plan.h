// A small helpline with uneven recordings.
//
// Menu 0, after a notice: 1 for grants, which is menu 1, or 2 for health.
// Menu 1: 1 for payments, 2 for a lost card, or 9 to go back.
#include <stdio.h>
#include <stdlib.h>
#include "helpline.h"

#define COUNT(array) (sizeof(array) / sizeof(array)[0])

enum { GENERAL, PAYMENTS, CARDS, HEALTH };
enum { LANGUAGE_COUNT = helpline_Language_ndebele + 1 };

// A real server would look for the file. Here siSwati lacks `closed`, Tshivenda lacks that, `not_on_duty`
// and menu 1, and isiNdebele has only its name. Only Sesotho and Setswana have the announcement.
static bool is_recorded(helpline_Language language, helpline_Phrase phrase) {
  if (phrase.kind == helpline_Phrase_announcement) {
    return language == helpline_Language_sotho || language == helpline_Language_tswana;
  }
  if (language == helpline_Language_ndebele) return phrase.kind == helpline_Phrase_language_option;
  if (language == helpline_Language_swati) return phrase.kind != helpline_Phrase_closed;
  if (phrase.kind == helpline_Phrase_not_on_duty || phrase.kind == helpline_Phrase_closed) {
    return language != helpline_Language_venda;
  }
  return !(language == helpline_Language_venda && phrase.kind == helpline_Phrase_question && phrase.question == 1);
}

static helpline_Plan sample_plan(void) {
  helpline_Choice topics[] = {
    {.key = '1', .target = {.kind = helpline_Target_menu, .menu = 1}},
    {.key = '2', .target = {.kind = helpline_Target_queue, .queue = HEALTH}},
  };
  helpline_Choice grants[] = {
    {.key = '1', .target = {.kind = helpline_Target_queue, .queue = PAYMENTS}},
    {.key = '2', .target = {.kind = helpline_Target_queue, .queue = CARDS}},
    {.key = '9', .target = {.kind = helpline_Target_menu, .menu = 0}},
  };
  helpline_Menu menus[] = {
    {.choices = {topics, COUNT(topics), 0}, .person_queue = GENERAL, .has_notice = true},
    {.choices = {grants, COUNT(grants), 0}, .person_queue = PAYMENTS, .has_notice = false},
  };

  helpline_Phrase phrases[] = {
    {.kind = helpline_Phrase_language_option},
    {.kind = helpline_Phrase_notice, .notice = 0},
    {.kind = helpline_Phrase_question, .question = 0},
    {.kind = helpline_Phrase_question, .question = 1},
    {.kind = helpline_Phrase_menu_help},
    {.kind = helpline_Phrase_invalid_choice},
    {.kind = helpline_Phrase_not_recorded},
    {.kind = helpline_Phrase_all_busy},
    {.kind = helpline_Phrase_callback_option},
    {.kind = helpline_Phrase_callback_booked},
    {.kind = helpline_Phrase_other_language_option},
    {.kind = helpline_Phrase_please_hold},
    {.kind = helpline_Phrase_not_on_duty},
    {.kind = helpline_Phrase_closed},
    {.kind = helpline_Phrase_announcement},
  };
  helpline_Recording recordings[LANGUAGE_COUNT * COUNT(phrases)];
  size_t count = 0;
  for (helpline_Language language = 0; language < LANGUAGE_COUNT; language++) {
    for (size_t i = 0; i < COUNT(phrases); i++) {
      if (!is_recorded(language, phrases[i])) continue;
      recordings[count++] = (helpline_Recording){.language = language, .phrase = phrases[i]};
    }
  }

  helpline_PlanOrBadPlan made =
    helpline_Plan_new((helpline_MenuSlice){menus, COUNT(menus)}, (helpline_RecordingSlice){recordings, count});
  if (made.kind == helpline_PlanOrBadPlan_failed) {
    fprintf(stderr, "the plan was refused, with reason %d\n", made.failed.kind);
    exit(1);
  }
  return made.ok;
}
